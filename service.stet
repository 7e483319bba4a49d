// Takes compartments out of service, and puts them back.

part of lockers

// Stops a compartment from being given to any parcel, as when its door has jammed. A parcel that's
// stored there, or whose door is open, keeps it. One that it's only held for gets the smallest free
// compartment that fits, or waits at its original place. Returns false, and changes nothing, for a
// number that the bank doesn't have.
pub fn Bank.take_out_of_service(edit self, number: Int) -> Bool {
  claim result == (0 <= number < @rack.count())
  claim if result { not @rack.is_in_service(number) }
  claim @rack.has_same_but_service_of(number, old @rack)

  // Only a parcel that it was held for is affected, and that one chooses from what was free.
  claim every parcel: Text {
    if (old self).status(parcel) is some(:assigned(held)) and held == number {
      @status(parcel) is some(:waiting | :assigned(_))
        and @rack.details_of(parcel) is some(details)
        and (old @rack).is_best_choice(details.size, @rack.compartment_of(parcel))
    } else {
      @status(parcel) == (old self).status(parcel)
    }
  }

  // No other parcel is passed over, and that one only by those that had their compartments already.
  claim every parcel: Text {
    every other: Text {
      if @rack.is_passed_over(parcel, other) {
        not @rack.has_moved(other, old @rack)
          and ((old @rack).is_passed_over(parcel, other) or @rack.has_moved(parcel, old @rack))
      }
    }
  }

  if not 0 <= number < @rack.count() { return false }
  if not @rack.is_in_service(number) { return true }
  holder = @rack.parcel_in(number)
  is_only_held = holder is some(parcel) and @status(parcel) is some(:assigned(_))
  @rack.take_out(number)
  if is_only_held and holder is some(parcel) { @rack.evict(parcel) }
  @revision += 1
  true
}

// Lets a compartment be used again. If no parcel has it, it goes to the oldest waiting parcel that
// fits. Returns false, and changes nothing, for a number that the bank doesn't have.
pub fn Bank.put_back_in_service(edit self, number: Int) -> Bool {
  claim result == (0 <= number < @rack.count())
  claim if result { @rack.is_in_service(number) }
  claim @rack.has_same_but_service_of(number, old @rack)
  claim every parcel: Text {
    @status(parcel) == (old self).status(parcel)
      or (result
        and not (old @rack).is_in_service(number)
        and (old @rack).is_next_in_line(parcel, number)
        and @status(parcel) == :assigned(number))
  }

  if not 0 <= number < @rack.count() { return false }
  if @rack.is_in_service(number) { return true }
  @rack.put_back(number)
  @revision += 1
  true
}

// The numbers of the compartments that are out of service, lowest first.
pub fn Bank.out_of_service(self) -> List<Size> {
  claim every number: Size {
    result.has(number) == (number < @rack.count() and not @rack.is_in_service(number))
  }

  claim every i in 1..result.size { result[i - 1] < result[i] }

  var numbers = List<Size>()
  for number in 0..@rack.count() {
    if not @rack.is_in_service(number) { numbers.push(number) }
  }

  numbers
}
