import ./helpers { large, medium, small }

fn Rack.place(edit self, parcel: Text, size: Dimensions) -> Size? {
  @admit(parcel, size)
  @compartment_of(parcel)
}

test "each parcel gets the smallest compartment that's still free" {
  var rack = Rack.new([large, small, medium])
  expect rack.place("a", small) == 1
  expect rack.place("b", small) == 2
  expect rack.place("c", small) == 0
  expect rack.place("d", small) is none
}

test "a smaller compartment is passed over if one side is too short" {
  flat = Dimensions { width: 300, height: 99, depth: 200 }
  var rack = Rack.new([flat, medium])
  expect rack.place("a", small) == 1
}

test "of compartments with the same volume, the lowest number is chosen" {
  tall = Dimensions { width: 100, height: 400, depth: 200 }
  var rack = Rack.new(each([large, tall, medium], [large, medium, tall]))
  expect rack.place("a", small) == 1
}

test "a removed parcel's compartment is used again" {
  var rack = Rack.new([small, medium])
  _ = rack.place("a", small)
  rack.remove("a")
  expect rack.compartment_of("a") is none and rack.is_free(0)
  expect rack.place("b", small) == 0
}
