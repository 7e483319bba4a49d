import ./helpers { large, medium, small }

fn Rack.place(edit self, parcel: Text, size: Dimensions) -> Size? {
  @admit(parcel, size)
  @compartment_of(parcel)
}

test "each parcel gets the smallest compartment that's still free" {
  var rack = Rack.new([large, small, medium])
  expect rack.place("a", small) == 1
  expect rack.place("b", small) == 2
  expect rack.place("c", small) == 0
  expect rack.place("d", small) is none
}

test "a smaller compartment is passed over if one side is too short" {
  flat = Dimensions { width: 300, height: 99, depth: 200 }
  var rack = Rack.new([flat, medium])
  expect rack.place("a", small) == 1
}

test "of compartments with the same volume, the lowest number is chosen" {
  tall = Dimensions { width: 100, height: 400, depth: 200 }
  var rack = Rack.new(each([large, tall, medium], [large, medium, tall]))
  expect rack.place("a", small) == 1
}

test "a removed parcel's compartment is used again" {
  var rack = Rack.new([small, medium])
  _ = rack.place("a", small)
  rack.remove("a")
  expect rack.compartment_of("a") is none and rack.is_free(0)
  expect rack.place("b", small) == 0
}

// "a" and "b" have 0 and 1, 2 is free, 3 is out of service, and "older" and "newer" wait.
fn busy_rack() -> Rack {
  var rack = Rack.new([small, medium, small, medium])
  rack.take_out(3)
  _ = rack.place("a", small)
  for parcel in ["b", "gone", "older", "newer"] { _ = rack.place(parcel, medium) }
  rack.remove("gone")
  rack
}

test "a restored rack has the same compartments, placements and line" {
  var rack = Rack.restore(busy_rack().saved()) else panic("it was refused")
  expect rack.saved() == busy_rack().saved()
  expect rack.compartment_of("a") == 0 and rack.is_free(2) and not rack.is_in_service(3)
  expect rack.place("newest", medium) is none
  rack.remove("b")
  expect rack.compartment_of("older") == 1
  expect rack.by_arrival() == ["a", "older", "newer", "newest"]
}

type Fault =
  | shared_compartment
  | no_such_compartment
  | too_small
  | waits_while_free
  | fits_nothing
  | shared_place_in_line
  | arrives_in_the_future

test "a saved rack that breaks a rule is refused" {
  var saved = busy_rack().saved()
  match each(Fault.all) {
    :shared_compartment => saved.parcels["a"].compartment = 1
    :no_such_compartment => saved.parcels["a"].compartment = 4
    :too_small => saved.parcels["older"].compartment = 2
    :waits_while_free => saved.compartments[3].is_in_service = true
    :fits_nothing => saved.parcels["older"].details.size = large
    :shared_place_in_line => saved.parcels["newer"].details = saved.parcels["older"].details
    :arrives_in_the_future => saved.arrivals -= 1
  }

  expect Rack.restore(saved) is none
}
