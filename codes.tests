import clock { FakeRandom }

// Every call draws the same numbers, so a later code collides with each earlier one.
fn CodeBook.issue_unluckily(edit self, parcel: Text) -> Text {
  with Random = FakeRandom.new() { @issue(parcel).expose() }
}

test "a code is six digits, and may begin with any of them" {
  var book = CodeBook.new()
  codes = List.filled_by(500, n => book.issue("parcel {n}").expose())
  expect codes.all(code => code.size == 6 and code.bytes.all(byte => byte.is_digit()))
  expect "0123456789".bytes.all(digit => codes.any(code => code[0] == digit))
}

test "every code reads back from its digits" {
  set_time_limit(120s)
  for number in 0..1_000_000 {
    expect parse(PickupCode { number: Hidden(number) }.expose()) == number
  }
}

test "a draw that hits a live code is made again" {
  var book = CodeBook.new()
  first = book.issue_unluckily("a")
  second = book.issue_unluckily("b")
  expect first != second
  expect book.holder_of(first) == "a" and book.holder_of(second) == "b"
}

test "only the exact six digits are recognized" {
  var book = CodeBook.new()
  book.live["a"] = PickupCode { number: Hidden(1234) }
  expect book.holder_of("001234") == "a"
  expect book.holder_of(each("", "1234", "0001234", "+01234", " 01234", "001234 ", "0_1234"))
    is none
}

test "a retired code rests until 500,000 others have been retired" {
  var book = CodeBook.new()
  used = book.issue_unluckily("a")
  book.retire("a")
  expect book.holder_of(used) is none and book.code_of("a") is none

  book.retired_count += 499_999
  expect book.issue_unluckily("b") != used
  book.retire("b")
  expect book.issue_unluckily("c") == used
}

// If that were ever false, `issue` would draw forever.
test "a code is left for the last compartment of the largest bank, however many have been retired" {
  set_time_limit(120s)
  var book = CodeBook.new()
  for number in 0..600_000 {
    book.live["a"] = PickupCode { number: Hidden(number) }
    book.retire("a")
  }

  var usable = 0
  for number in 0..all_codes {
    if not book.is_resting(number) { usable += 1 }
  }

  expect usable == max_live_codes
}
