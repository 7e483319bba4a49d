// Looks at the codes as a guesser would. The tests' random numbers are simulated, and real ones
// would miss one of these bounds less than once in 100,000 runs.

import ../helpers { deposit, new_bank, small, start }

// Each parcel is collected before the next one comes.
fn codes_of_one_bank(count: Size) -> List<Text> {
  var bank = new_bank([small])
  List.filled_by(count, n => {
    digits = deposit(edit bank, "parcel {n}", small).code.expose()
    _ = bank.collect(digits, start)
    digits
  })
}

// Of 2,000 even draws from a million, about 2 repeat an earlier one. From 100,000, about 20 do.
const sample_size = 2_000
const most_repeats = 12

test "knowing the parcel, the compartment and the time doesn't narrow down the code" {
  var seen = Set<Text>()
  for _ in 0..sample_size { seen.extend(codes_of_one_bank(1)) }
  expect sample_size - seen.size <= most_repeats
}

test "a code isn't a predictable step away from the one before" {
  numbers = codes_of_one_bank(sample_size + 1).map(code => code.to_int() else panic("not digits"))
  steps = List.filled_by(sample_size, n => (numbers[n + 1] - numbers[n]).floor_mod(1_000_000))
  expect sample_size - Set.of(steps).size <= most_repeats
}

test "any two digits of a code take each of their hundred values about equally often" {
  codes = codes_of_one_bank(20_000)
  for first in 0..6 {
    for second in first + 1..6 {
      var counts = Map<(u8, u8), Int>()
      for code in codes { counts.increment((code[first], code[second])) }
      expect counts.size == 100 and counts.all((_, count) => 110 <= count <= 290)
    }
  }
}
