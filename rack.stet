// Decides which parcel has which compartment. It knows nothing of doors, codes or deadlines.

import idmap { IdMap, NamedIdMap, Pairs }
import ./dimensions { Dimensions }

type Compartment { size: Dimensions }
type Parcel { size: Dimensions }

// No compartment is ever removed, so its position in `compartments` serves as its number.
pub type Rack {
  compartments: IdMap<Compartment>,
  parcels: NamedIdMap<Text, Parcel>,
  placements: Pairs<Compartment, Parcel>,
}
  claim @placements.joins(@compartments, @parcels.by_id)

pub fn Rack.new(sizes: [Dimensions]) -> Rack {
  claim result.count() == sizes.size
  claim every number, size in sizes { result.size_of(number) == size and result.is_free(number) }
  claim every parcel: Text { not result.has(parcel) }

  var compartments = IdMap<Compartment>.new()
  for size in sizes { _ = compartments.add(Compartment { size }) }
  Rack { compartments, parcels: NamedIdMap.new(), placements: Pairs.new() }
}

pub fn Rack.count(self) -> Size { @compartments.size() }

pub fn Rack.size_of(self, number: Size) -> Dimensions {
  require number < @count()

  @compartments.values[number].size
}

pub fn Rack.is_free(self, number: Size) -> Bool {
  number < @count() and @placements.right_of(@compartments.id_at(number)) is none
}

pub fn Rack.has(self, parcel: Text) -> Bool { @parcels.find(parcel) is not none }

pub fn Rack.compartment_of(self, parcel: Text) -> Size? {
  @compartments.position_of(try @placements.left_of(try @parcels.find(parcel)))
}

// True if the parcel fits some compartment, whether or not that's free.
pub fn Rack.could_hold(self, size: Dimensions) -> Bool {
  claim result == any number in 0..@count() { size.fits_in(@size_of(number)) }

  @compartments.values.any(compartment => size.fits_in(compartment.size))
}

// Gives a new parcel the smallest free compartment that it fits, and returns its number.
pub fn Rack.admit(edit self, parcel: Text, size: Dimensions) -> Size? {
  require not @has(parcel)

  claim result == @compartment_of(parcel) and (old self).is_best_choice(size, result)
  claim every other: Text {
    other == parcel or @compartment_of(other) == (old self).compartment_of(other)
  }

  number = try @smallest_free(size)
  id = @parcels.add(parcel, Parcel { size }) else panic("the parcel is new")
  @placements.put(@compartments.id_at(number), id)
  number
}

// Forgets a parcel, and frees its compartment.
pub fn Rack.remove(edit self, parcel: Text) {
  claim not @has(parcel)
  claim every other: Text {
    other == parcel or @compartment_of(other) == (old self).compartment_of(other)
  }

  id = @parcels.find(parcel) else return
  _ = @placements.remove_right(id)
  _ = @parcels.remove(id)
}

// Of several with the same volume, it returns the lowest number.
fn Rack.smallest_free(self, size: Dimensions) -> Size? {
  claim @is_best_choice(size, result)

  var best: Size? = none
  for number, compartment in @compartments.values {
    invariant @is_best_below(number, size, best)

    if not size.fits_in(compartment.size) or not @is_free(number) { continue }
    if best is some(rival) and @size_of(rival).volume() <= compartment.size.volume() { continue }
    best = number
  }

  best
}

// The choice is the smallest free compartment that fits, or none if no free one does.
pub spec fn Rack.is_best_choice(self, size: Dimensions, choice: Size?) -> Bool {
  @is_best_below(@count(), size, choice)
}

spec fn Rack.is_best_below(self, end: Int, size: Dimensions, choice: Size?) -> Bool {
  (if choice is some(chosen) { @has_room(chosen, size) }) and every number in 0..end {
    if @has_room(number, size) {
      choice is some(chosen) and @size_of(chosen).volume() <= @size_of(number).volume()
    }
  }
}

spec fn Rack.has_room(self, number: Int, size: Dimensions) -> Bool {
  0 <= number < @count() and @is_free(number) and size.fits_in(@size_of(number))
}

pub proof fn no_compartment_is_shared(rack: Rack, first: Text, second: Text) {
  claim if rack.compartment_of(first) is some(number) {
    not rack.is_free(number) and (first == second or rack.compartment_of(second) != number)
  }
}
