import bytes
import clock { FakeRandom }

// Every call draws the same numbers, so a later code collides with each earlier one.
fn CodeBook.issue_unluckily(edit self, parcel: Text) -> Text {
  with Random = FakeRandom.new() { @issue(parcel).expose() }
}

test "a code is six digits, and may begin with any of them" {
  var book = CodeBook.new()
  codes = List.filled_by(500, n => book.issue("parcel {n}").expose())
  expect codes.all(code => code.size == 6 and code.bytes.all(byte => byte.is_digit()))
  expect "0123456789".bytes.all(digit => codes.any(code => code[0] == digit))
}

test "every code reads back from its digits" {
  set_time_limit(120s)
  for number in 0..1_000_000 {
    expect parse(PickupCode { number: Hidden(number) }.expose()) == number
  }
}

test "a draw that hits a live code is made again" {
  var book = CodeBook.new()
  first = book.issue_unluckily("a")
  second = book.issue_unluckily("b")
  expect first != second
  expect book.holder_of(first) == "a" and book.holder_of(second) == "b"
}

test "only the exact six digits are recognized" {
  var book = CodeBook.new()
  book.live["a"] = PickupCode { number: Hidden(1234) }
  expect book.holder_of("001234") == "a"
  expect book.holder_of(each("", "1234", "0001234", "+01234", " 01234", "001234 ", "0_1234"))
    is none
}

test "a retired code rests until 500,000 others have been retired" {
  var book = CodeBook.new()
  used = book.issue_unluckily("a")
  book.retire("a")
  expect book.holder_of(used) is none and book.code_of("a") is none

  book.retired_count += 499_999
  expect book.issue_unluckily("b") != used
  book.retire("b")
  expect book.issue_unluckily("c") == used
}

// If that were ever false, `issue` would draw forever.
test "a code is left for the last compartment of the largest bank, however many have been retired" {
  set_time_limit(120s)
  var book = CodeBook.new()
  for number in 0..600_000 {
    book.live["a"] = PickupCode { number: Hidden(number) }
    book.retire("a")
  }

  var usable = 0
  for number in 0..all_codes {
    if not book.is_resting(number) { usable += 1 }
  }

  expect usable == max_live_codes
}

fn CodeBook.restarted(self) -> CodeBook { CodeBook.restore(@saved()) else panic("it was refused") }

fn CodeBook.use_up(edit self, number: Int) {
  @live["used"] = PickupCode { number: Hidden(number) }
  @retire("used")
}

test "a restored book has the same live codes, and doesn't issue one that's resting" {
  var book = CodeBook.new()
  used = book.issue_unluckily("a")
  live = book.issue_unluckily("b")
  book.retire("a")

  book = book.restarted()
  expect book.holder_of(live) == "b" and book.holder_of(used) is none
  expect not [used, live].has(book.issue_unluckily("c"))
}

test "a restart neither shortens nor lengthens a code's rest" {
  set_time_limit(120s)
  var book = CodeBook.new()
  for number in 0..500_001 { book.use_up(number) }
  book.live["a"] = PickupCode { number: Hidden(0) }  // Its rest is over, so it may be live again.

  book = book.restarted()
  expect book.holder_of("000000") == "a" and book.is_resting(1)
  book.use_up(999_999)
  expect not book.is_resting(1) and book.is_resting(2)
}

test "every code is saved in the same number of bytes" {
  number = each(0, 23, 24, 255, 256, 65_535, 65_536, 999_999)
  var book = CodeBook.new()
  book.live["a"] = PickupCode { number: Hidden(number) }
  expect bytes.encode(book.saved().live).size == 7
  book.retire("a")
  expect bytes.encode(book.saved().retired).size == 6
}

type Fault =
  | shared_code
  | live_and_resting
  | rest_is_missing
  | two_retired_at_once
  | retired_in_the_future
  | retired_before_any

test "saved codes that break a rule are refused" {
  var saved = SavedCodes {
    live: Map.of_pairs([("a", 1_000_001), ("b", 1_000_002)]),
    retired: Map.of_pairs([(1_000_003, 1), (1_000_004, 2)]),
    retired_count: 2,
  }

  expect CodeBook.restore(saved) is not none
  match each(Fault.all) {
    :shared_code => saved.live["b"] = 1_000_001
    :live_and_resting => saved.live["b"] = 1_000_003
    :rest_is_missing => _ = saved.retired.swap_remove(1_000_003)
    :two_retired_at_once => saved.retired[1_000_003] = 2
    :retired_in_the_future => saved.retired[1_000_003] = 3
    :retired_before_any => saved.retired[1_000_003] = 0
  }

  expect CodeBook.restore(saved) is none
}
