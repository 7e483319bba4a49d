// Decides which parcel has which compartment, and which have to wait. It knows nothing of doors,
// codes or deadlines.

import idmap { Id, IdMap, NamedIdMap, Pairs }
import ./dimensions { Dimensions }

pub data Compartment { size: Dimensions, is_in_service: Bool = true }

// `arrival` counts the parcels that were admitted before this one.
pub data Parcel { size: Dimensions, arrival: Size }

// No compartment is ever removed, so its position in `compartments` serves as its number. The
// parcels that have no placement are the overflow list.
pub type Rack {
  compartments: IdMap<Compartment>,
  parcels: NamedIdMap<Text, Parcel>,
  placements: Pairs<Compartment, Parcel>,
  arrivals: Size = 0,
}
  claim @placements.joins(@compartments, @parcels.by_id)
  claim every parcel in @parcels.by_id.values { parcel.arrival < @arrivals }
  claim every pub method {
    if (old self).is_sound() { @is_sound() }
  }

  claim every pub method except [evict] {
    if (old self).is_sound() { @passes_nobody_over_since(old self) }
  }

// What a save holds of a rack. It names a parcel's compartment by number, since ids aren't kept.
pub data SavedRack {
  compartments: List<Compartment>,
  parcels: Map<Text, SavedParcel>,
  arrivals: Size,
}

pub data SavedParcel { details: Parcel, compartment: Size? }

pub fn Rack.new(sizes: [Dimensions]) -> Rack {
  claim result.is_sound() and result.count() == sizes.size
  claim every number, size in sizes { result.size_of(number) == size and result.is_free(number) }
  claim every parcel: Text { not result.has(parcel) }

  var compartments = IdMap<Compartment>.new()
  for size in sizes { _ = compartments.add(Compartment { size }) }
  Rack { compartments, parcels: NamedIdMap.new(), placements: Pairs.new() }
}

pub fn Rack.saved(self) -> SavedRack {
  claim @is_saved_as(result)

  var parcels = Map<Text, SavedParcel>()
  for parcel in @by_arrival() {
    prove @details_of(parcel) is not none  // So this lookup can't panic.
    details = @details_of(parcel) else panic("the parcel was listed")
    parcels[parcel] = SavedParcel { details, compartment: @compartment_of(parcel) }
  }

  SavedRack { compartments: @compartments.values, parcels, arrivals: @arrivals }
}

// Returns none if what was saved breaks a rack's rules.
pub fn Rack.restore(saved: SavedRack) -> Rack? {
  claim if result is some(rack) { rack.is_sound() and rack.is_saved_as(saved) }

  var compartments = IdMap<Compartment>.new()
  for compartment in saved.compartments { _ = compartments.add(compartment) }

  var rack = Rack {
    compartments,
    parcels: NamedIdMap.new(),
    placements: Pairs.new(),
    arrivals: saved.arrivals,
  }

  var places_in_line = Set<Size>()
  for parcel, entry in saved.parcels {
    invariant rack.compartments.values == saved.compartments and rack.arrivals == saved.arrivals
    invariant every other: Text {
      rack.has_entry(other, if _rest.has(other) { none } else { saved.parcels.get(other) })
    }

    invariant every other: Text {
      if rack.compartment_of(other) is some(number) { rack.fits(other, number) }
    }

    if places_in_line.has(entry.details.arrival) or not rack.readmit(parcel, entry) { return none }
    places_in_line.add(entry.details.arrival)
  }

  for _, entry in saved.parcels {
    if entry.compartment is none and not rack.has_to_wait(entry.details.size) { return none }
  }

  rack
}

pub fn Rack.count(self) -> Size { @compartments.size() }

pub fn Rack.size_of(self, number: Size) -> Dimensions {
  require number < @count()

  @compartments.values[number].size
}

// A key that sorts compartments in the order in which they're chosen.
pub fn Rack.rank_of(self, number: Size) -> (i128, Size) {
  require number < @count()

  (@size_of(number).volume(), number)
}

pub fn Rack.is_in_service(self, number: Size) -> Bool {
  number < @count() and @compartments.values[number].is_in_service
}

pub fn Rack.is_free(self, number: Size) -> Bool {
  @is_in_service(number) and @placements.right_of(@compartments.id_at(number)) is none
}

pub fn Rack.has(self, parcel: Text) -> Bool { @parcels.find(parcel) is not none }

pub fn Rack.details_of(self, parcel: Text) -> Parcel? { @parcels.at(try @parcels.find(parcel)) }

pub fn Rack.compartment_of(self, parcel: Text) -> Size? {
  @compartments.position_of(try @placements.left_of(try @parcels.find(parcel)))
}

pub fn Rack.parcel_in(self, number: Size) -> Text? {
  require number < @count()

  claim every parcel: Text { (result == parcel) == (@compartment_of(parcel) == number) }

  id = try @placements.right_of(@compartments.id_at(number))
  prove @parcels.find(@parcels.name_of(id)) == id
  @parcels.name_of(id)
}

// True if the parcel fits some compartment, whether or not that's free or in service.
pub fn Rack.could_hold(self, size: Dimensions) -> Bool {
  claim result == any number in 0..@count() { size.fits_in(@size_of(number)) }

  @compartments.values.any(compartment => size.fits_in(compartment.size))
}

// Lists the parcels, placed or waiting, oldest first.
pub fn Rack.by_arrival(self) -> List<Text> {
  claim every parcel: Text { result.has(parcel) == @has(parcel) }
  claim @is_in_arrival_order(result)

  ids = @parcels.by_id.ids().sorted_by(id => @parcels.at(id).arrival)
  prove every id in ids { @parcels.find(@parcels.name_of(id)) == id }
  ids.map(id => @parcels.name_of(id))
}

// Gives a new parcel the smallest free compartment that it fits. If there is none, it waits.
pub fn Rack.admit(edit self, parcel: Text, size: Dimensions) {
  require not @has(parcel)

  claim (old self).is_best_choice(size, @compartment_of(parcel))
  claim @details_of(parcel) is some(details) and details.size == size
  claim every other: Text {
    if other != parcel {
      @details_of(other) == (old self).details_of(other)
        and @compartment_of(other) == (old self).compartment_of(other)
        and (not @has(other) or @arrival_of(other) < @arrival_of(parcel))
    }
  }

  claim @has_same_compartments(old self)

  // It takes nothing that an earlier choice should have had.
  claim every before: Rack {
    if (old self).has_chosen_well(before, none) { @has_chosen_well(before, none) }
  }

  choice = @smallest_free(size)
  id = @parcels.add(parcel, Parcel { size, arrival: @arrivals }) else panic("the parcel is new")
  @arrivals += 1
  if choice is some(number) { @placements.put(@compartments.id_at(number), id) }
}

// Forgets a parcel. If it had a compartment that's in service, that goes to the oldest waiting
// parcel that fits.
pub fn Rack.remove(edit self, parcel: Text) {
  spec freed = (old self).compartment_of(parcel)

  claim not @has(parcel) and @has_same_compartments(old self)
  claim every other: Text {
    other == parcel or @details_of(other) == (old self).details_of(other)
  }

  // Only a parcel that was next in line for the freed compartment moves.
  claim every other: Text {
    if other != parcel and @compartment_of(other) != (old self).compartment_of(other) {
      freed is some(number)
        and @is_in_service(number)
        and @compartment_of(other) == number
        and (old self).is_next_in_line(other, number)
    }
  }

  id = @parcels.find(parcel) else return
  if @placements.left_of(id) is some(compartment) {
    space = @compartments.at(compartment)
    successor = if space.is_in_service { @oldest_waiting(space.size) } else { none }
    _ = @placements.remove_right(id)
    if successor is some(next) { @placements.put(compartment, next) }
  }

  _ = @parcels.remove(id)
}

// Stops a compartment from being given out. A parcel that has it keeps it.
pub fn Rack.take_out(edit self, number: Size) {
  require number < @count()

  claim not @is_in_service(number) and @has_same_but_service_of(number, old self)
  claim every parcel: Text { not @has_moved(parcel, old self) }

  @compartments.at(@compartments.id_at(number)).is_in_service = false
}

// Moves a parcel from a compartment that's out of service to the smallest free one that it fits.
// If there is none, it waits, and is as old as it was.
pub fn Rack.evict(edit self, parcel: Text) {
  proved require @compartment_of(parcel) is some(number) and not @is_in_service(number)

  claim (old self).details_of(parcel) is some(details)
    and (old self).is_best_choice(details.size, @compartment_of(parcel))
  claim @has_same_compartments(old self)
  claim every other: Text {
    @details_of(other) == (old self).details_of(other)
      and (other == parcel or not @has_moved(other, old self))
  }

  id = @parcels.find(parcel) else panic("the parcel has a compartment")
  choice = @smallest_free(@parcels.at(id).size)
  _ = @placements.remove_right(id)
  if choice is some(number) { @placements.put(@compartments.id_at(number), id) }
}

// If no parcel has the compartment, it goes to the oldest waiting parcel that fits.
pub fn Rack.put_back(edit self, number: Size) {
  require number < @count()

  claim @is_in_service(number) and @has_same_but_service_of(number, old self)

  // Only a parcel that was next in line for it moves.
  claim every parcel: Text {
    if @has_moved(parcel, old self) {
      @compartment_of(parcel) == number and (old self).is_next_in_line(parcel, number)
    }
  }

  compartment = @compartments.id_at(number)
  is_empty = @placements.right_of(compartment) is none
  successor = if is_empty { @oldest_waiting(@size_of(number)) } else { none }
  @compartments.at(compartment).is_in_service = true
  if successor is some(next) { @placements.put(compartment, next) }
}

// Puts a saved parcel back where it was. Returns false if it can't have been there.
fn Rack.readmit(edit self, parcel: Text, entry: SavedParcel) -> Bool {
  require not @has(parcel)

  claim if result { @has_entry(parcel, entry) }
  claim if @compartment_of(parcel) is some(number) { @fits(parcel, number) }
  claim @has_same_compartments(old self) and @arrivals == old @arrivals
  claim every other: Text {
    other == parcel
      or (@details_of(other) == (old self).details_of(other) and not @has_moved(other, old self))
  }

  if entry.details.arrival >= @arrivals { return false }
  if entry.compartment is some(number) {
    if number >= @count() or @parcel_in(number) is not none { return false }
    if not entry.details.size.fits_in(@size_of(number)) { return false }
  }

  id = @parcels.add(parcel, entry.details) else panic("the parcel is new")
  if entry.compartment is some(number) { @placements.put(@compartments.id_at(number), id) }
  true
}

// True if the parcel fits some compartment, but none that's free.
fn Rack.has_to_wait(self, size: Dimensions) -> Bool {
  @could_hold(size) and @smallest_free(size) is none
}

fn Rack.oldest_waiting(self, space: Dimensions) -> Id<Parcel>? {
  claim if result is some(oldest) { @waits_for(oldest, space) }
  claim every id: Id<Parcel> {
    if @waits_for(id, space) {
      result is some(oldest) and @parcels.at(oldest).arrival <= @parcels.at(id).arrival
    }
  }

  waiting = @parcels.by_id.ids().filter(id => @waits_for(id, space))
  waiting.min_by(id => @parcels.at(id).arrival)
}

fn Rack.waits_for(self, id: Id<Parcel>, space: Dimensions) -> Bool {
  @parcels.has(id) and @placements.left_of(id) is none and @parcels.at(id).size.fits_in(space)
}

// Of several with the same volume, it returns the lowest number.
fn Rack.smallest_free(self, size: Dimensions) -> Size? {
  claim @is_best_choice(size, result)

  var best: Size? = none, best_volume: i128 = 0
  for number, compartment in @compartments.values {
    invariant @is_best_below(number, size, best)
    invariant if best is some(rival) { best_volume == @size_of(rival).volume() }

    if not size.fits_in(compartment.size) or not @is_free(number) { continue }
    volume = compartment.size.volume()
    if best is not none and best_volume <= volume { continue }
    best = number
    best_volume = volume
  }

  best
}

// What's saved has the same compartments, and the same parcels in the same places.
pub spec fn Rack.is_saved_as(self, saved: SavedRack) -> Bool {
  @compartments.values == saved.compartments
    and @arrivals == saved.arrivals
    and every parcel: Text { @has_entry(parcel, saved.parcels.get(parcel)) }
}

spec fn Rack.has_entry(self, parcel: Text, entry: SavedParcel?) -> Bool {
  @details_of(parcel) == entry?.details and @compartment_of(parcel) == entry?.compartment
}

// The choice is the smallest free compartment that fits, or none if no free one does.
pub spec fn Rack.is_best_choice(self, size: Dimensions, choice: Size?) -> Bool {
  @is_best_below(@count(), size, choice)
}

spec fn Rack.is_best_below(self, end: Int, size: Dimensions, choice: Size?) -> Bool {
  (if choice is some(chosen) { chosen < end and @has_room(chosen, size) })
    and every number in 0..end {
      if @has_room(number, size) { choice is some(chosen) and @is_chosen_before(chosen, number) }
    }
}

spec fn Rack.has_room(self, number: Int, size: Dimensions) -> Bool {
  0 <= number < @count() and @is_free(number) and size.fits_in(@size_of(number))
}

// No parcel is in a compartment that's too small, and none waits while one that fits it is free.
pub spec fn Rack.is_sound(self) -> Bool {
  every parcel: Text {
    if @compartment_of(parcel) is some(number) {
      @fits(parcel, number)
    } else {
      every number: Size { not (@is_free(number) and @fits(parcel, number)) }
    }
  }
}

// The parcel waits while `other`, which came after it, has a compartment that would fit it.
pub spec fn Rack.is_passed_over(self, parcel: Text, other: Text) -> Bool {
  @is_waiting(parcel)
    and @compartment_of(other) is some(number)
    and @fits(parcel, number)
    and @came_before(parcel, other)
}

// A parcel is only passed over if it already was, by the same parcel in the same compartment.
pub spec fn Rack.passes_nobody_over_since(self, before: Rack) -> Bool {
  every parcel: Text {
    every other: Text {
      if @is_passed_over(parcel, other) {
        before.is_passed_over(parcel, other) and not @has_moved(other, before)
      }
    }
  }
}

pub spec fn Rack.has_moved(self, parcel: Text, before: Rack) -> Bool {
  @compartment_of(parcel) != before.compartment_of(parcel)
}

// If the parcel has a compartment, it fits no smaller one that's free, or that a later parcel has
// been given since `before`. `except` is a compartment to leave out.
pub spec fn Rack.has_smallest_left(self, parcel: Text, before: Rack, except: Size?) -> Bool {
  every number: Size {
    if @compartment_of(parcel) is some(own) and @fits(parcel, number) and number != except {
      @is_chosen_before(own, number) or not @is_left_for(parcel, number, before)
    }
  }
}

spec fn Rack.is_left_for(self, parcel: Text, number: Size, before: Rack) -> Bool {
  @is_free(number) or any other: Text {
    @compartment_of(other) == number and @came_before(parcel, other) and @has_moved(other, before)
  }
}

// The first has less volume, or as much and a number that's no higher.
pub spec fn Rack.is_chosen_before(self, first: Size, second: Size) -> Bool {
  first < @count()
    and second < @count()
    and (@size_of(first).volume() < @size_of(second).volume()
      or (@size_of(first).volume() == @size_of(second).volume() and first <= second))
}

// Each parcel that has been given a compartment since `before` has the smallest that was left.
pub spec fn Rack.has_chosen_well(self, before: Rack, except: Size?) -> Bool {
  every parcel: Text {
    if before.compartment_of(parcel) is none { @has_smallest_left(parcel, before, except) }
  }
}

// The parcel is waiting and fits the compartment, and no older one is and does.
pub spec fn Rack.is_next_in_line(self, parcel: Text, number: Size) -> Bool {
  @is_waiting(parcel) and @fits(parcel, number) and every other: Text {
    if @is_waiting(other) and @fits(other, number) { @arrival_of(parcel) <= @arrival_of(other) }
  }
}

// They have the same sizes, and the same ones are in service.
pub spec fn Rack.has_same_compartments(self, other: Rack) -> Bool {
  identical(@compartments, other.compartments)
}

pub spec fn Rack.has_same_sizes(self, other: Rack) -> Bool {
  @count() == other.count()
    and every number in 0..@count() { @size_of(number) == other.size_of(number) }
}

// They have the same compartments and parcels, and only `number` may have gone in or out of
// service.
pub spec fn Rack.has_same_but_service_of(self, number: Int, other: Rack) -> Bool {
  @has_same_sizes(other)
    and (every each: Size {
      each == number or @is_in_service(each) == other.is_in_service(each)
    })
    and every parcel: Text { @details_of(parcel) == other.details_of(parcel) }
}

pub spec fn Rack.is_waiting(self, parcel: Text) -> Bool {
  @has(parcel) and @compartment_of(parcel) is none
}

pub spec fn Rack.fits(self, parcel: Text, number: Size) -> Bool {
  number < @count()
    and @details_of(parcel) is some(details)
    and details.size.fits_in(@size_of(number))
}

pub spec fn Rack.is_in_arrival_order(self, parcels: [Text]) -> Bool {
  every i in 0..parcels.size {
    every j in i + 1..parcels.size {
      parcels[i] != parcels[j] and not @came_before(parcels[j], parcels[i])
    }
  }
}

pub spec fn Rack.came_before(self, parcel: Text, other: Text) -> Bool {
  @arrival_of(parcel) < @arrival_of(other)
}

spec fn Rack.arrival_of(self, parcel: Text) -> Int { @details_of(parcel)?.arrival else @arrivals }

pub proof fn no_compartment_is_shared(rack: Rack, first: Text, second: Text) {
  claim if rack.compartment_of(first) is some(number) {
    not rack.is_free(number) and (first == second or rack.compartment_of(second) != number)
  }
}

// The claims about free compartments would say nothing of one that had been lost.
pub proof fn no_compartment_is_lost(rack: Rack, number: Size) {
  require rack.is_in_service(number)

  claim rack.is_free(number) or any parcel: Text { rack.compartment_of(parcel) == number }

  if rack.placements.right_of(rack.compartments.id_at(number)) is some(id) {
    prove rack.parcels.find(rack.parcels.name_of(id)) == id
  }
}

pub proof fn one_save_has_one_rack(first: Rack, second: Rack, saved: SavedRack) {
  require first.is_saved_as(saved), second.is_saved_as(saved)

  claim first.has_same_sizes(second)
  claim every number: Size { first.is_in_service(number) == second.is_in_service(number) }
  claim every parcel: Text { first.details_of(parcel) == second.details_of(parcel) }
  claim every parcel: Text { first.has(parcel) == second.has(parcel) }
  claim every parcel: Text { not first.has_moved(parcel, second) }
}
