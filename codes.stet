// Issues and checks pickup codes. No other module can read one, except by calling `expose`, or
// `saved`, whose result has to be encrypted before it leaves the package.
//
// The claims and spec functions spell out 500,000 and a million on purpose. Those are what users
// are promised, so a slip in one of the constants below has to fail a proof.

import clock { random_id }

const all_codes = 1_000_000

// A used code isn't issued again until this many others have been retired after it, so that
// someone who types an old code doesn't open a stranger's door.
const resting_codes = 500_000

pub const max_live_codes = all_codes - resting_codes

type Number = Int where 0 <= it < 1_000_000

sealed Hidden

// It can't be printed, logged, compared or encoded, and a trace leaves its digits out.
pub type PickupCode { number: Hidden<Int> }
  claim 0 <= @value() < 1_000_000

// Returns the six digits. Call this only to tell them to the recipient.
pub fn PickupCode.expose(self) -> Text {
  claim result.size == 6 and every byte in result.bytes { '0' <= byte <= '9' }
  claim parse(result) == @value()
  claim every typed: Text {
    if parse(typed) == @value() { typed == result }
  }

  proof number_reads_back(@value(), 6)
  prove every typed: Text {
    if parse(typed) == @value() { typed == zero_padded(@value(), 6) }
  } by {
    one_spelling(typed.bytes, zero_padded(@value(), 6))
  }

  @value().zero_pad(6)
}

fn PickupCode.value(self) -> Int { reveal @number }

// Returns the number that exactly six digits spell.
fn parse(typed: Str) -> Int? {
  if typed.size == 6 { Int.of(try typed.parse_digits(10)) } else { none }
}

pub type CodeBook {
  // By parcel id.
  live: Map<Text, PickupCode> = Map(),
  // For each code that has been retired, what `retired_count` was just afterward.
  retired: Hidden<Map<Number, Size>>,
  pub readonly retired_count: Size = 0,
}
  // No two parcels share a code.
  claim every parcel, code in @live {
    every other, other_code in @live { parcel == other or code.value() != other_code.value() }
  }

  // No live code is resting, and no code rests for longer than one that has just been retired.
  claim every _, code in @live { @end_of_rest(code.value()) <= @retired_count }
  claim every number: Int { @end_of_rest(number) <= @retired_count + 500_000 }

  claim every pub method { @keeps_bars_of(old self) }

  // A code only begins to rest when a parcel gives it up, or there would be fewer to guess from.
  claim every pub method {
    every number: Int {
      @end_of_rest(number) == (old self).end_of_rest(number)
        or ((old self).is_live(number) and not @is_live(number))
    }
  }

// A code's number plus a million. A small number is written in fewer bytes, so without that, the
// size of a save would hint at its codes.
pub type SavedCode = Int where 1_000_000 <= it < 2_000_000

// What a save holds of a code book.
pub data SavedCodes {
  live: Map<Text, SavedCode>,
  retired: Map<SavedCode, Size>,
  retired_count: Size,
}

pub fn CodeBook.new() -> CodeBook {
  claim result.retired_count == 0 and every parcel: Text { result.code_of(parcel) is none }
  claim every number: Int { not result.is_taken(number) }

  CodeBook { retired: Hidden(Map<Number, Size>()) }
}

pub fn CodeBook.saved(self) -> SavedCodes {
  claim @is_saved_as(result)

  var live = Map<Text, SavedCode>(), retired = Map<SavedCode, Size>()
  for parcel, code in @live { live[parcel] = code.value() + all_codes }
  for number, count in reveal @retired { retired[number + all_codes] = count }
  SavedCodes { live, retired, retired_count: @retired_count }
}

// Returns none if what was saved breaks a code book's rules.
pub fn CodeBook.restore(saved: SavedCodes) -> CodeBook? {
  claim if result is some(book) { book.is_saved_as(saved) }

  if not saved.has_each_rest() { return none }

  var retired = Map<Number, Size>()
  for code, count in saved.retired {
    invariant every other: SavedCode {
      retired.get(other - 1_000_000)
        == if _rest.has(other) { none } else { saved.retired.get(other) }
    }

    if not 1 <= count <= saved.retired_count { return none }
    retired[code - all_codes] = count
  }

  var book = CodeBook { retired: Hidden(retired), retired_count: saved.retired_count }
  var numbers = Set<Int>()
  for parcel, code in saved.live {
    invariant every _, issued in book.live { numbers.has(issued.value()) }
    invariant every other: Text {
      book.has_code(other, if _rest.has(other) { none } else { saved.live.get(other) })
    }

    number = code - all_codes
    if numbers.has(number) or book.is_resting(number) { return none }
    numbers.add(number)
    book.live[parcel] = PickupCode { number: Hidden(number) }
  }

  book
}

// True if each of the last 500,000 retirements has one resting code. With fewer, an old code could
// be issued too soon, and with more, there might be none left to issue.
fn SavedCodes.has_each_rest(self) -> Bool {
  counts = @retired.values().filter(count => @retired_count - count < resting_codes)
  counts.size == min(@retired_count, resting_codes) and Set.of(counts).size == counts.size
}

pub fn CodeBook.code_of(self, parcel: Text) -> PickupCode? { @live.get(parcel) }

// Lists the parcels that have a live code.
pub fn CodeBook.holders(self) -> List<Text> {
  claim every parcel: Text { result.has(parcel) == (@code_of(parcel) is not none) }
  claim every i in 0..result.size { not result[..i].has(result[i]) }

  @live.keys()
}

// Returns the parcel whose live code is exactly `typed`.
pub fn CodeBook.holder_of(self, typed: Str) -> Text? {
  claim every parcel: Text { (result == parcel) == @accepts(parcel, typed) }

  @holder_of_number(try parse(typed))
}

// Gives a parcel a code, drawn evenly from those that are neither live nor resting. There is one as
// long as fewer than `max_live_codes` are live.
pub fn CodeBook.issue(edit self, parcel: Text) -> PickupCode {
  // A code that was overwritten would never rest.
  proved require @code_of(parcel) is none

  claim identical(@code_of(parcel), some(result)) and @retired_count == old @retired_count
  claim every other: Text {
    other == parcel or identical(@code_of(other), (old self).code_of(other))
  }

  // The code is one whole draw from all of the million, so nothing about it can be worked out.
  claim every random_id(limit) returned _ { limit == 1_000_000 }
  claim last random_id returned drawn and result.value() == drawn

  // A draw is only passed over if it has to be, or there would be fewer codes to guess from.
  claim every random_id returned drawn { drawn == result.value() or (old self).is_taken(drawn) }

  loop {
    number = random_id(all_codes)
    if @holder_of_number(number) is not none or @is_resting(number) { continue }
    code = PickupCode { number: Hidden(number) }
    @live[parcel] = code
    return code
  }
}

// Ends a parcel's code, if it has one.
pub fn CodeBook.retire(edit self, parcel: Text) {
  claim @code_of(parcel) is none
  claim @retired_count
    == old @retired_count + if (old self).code_of(parcel) is none { 0 } else { 1 }
  claim every other: Text {
    other == parcel or identical(@code_of(other), (old self).code_of(other))
  }

  code = @live.swap_remove(parcel) else return
  @retired_count += 1
  (reveal @retired).put(code.value(), @retired_count)
}

fn CodeBook.holder_of_number(self, number: Int) -> Text? {
  for parcel, code in @live {
    if code.value() == number { return parcel }
  }

  none
}

fn CodeBook.is_resting(self, number: Int) -> Bool {
  @retired_at(number) is some(count) and @retired_count - count < resting_codes
}

fn CodeBook.retired_at(self, number: Int) -> Size? { (reveal @retired).get(try Number.of(number)) }

// What's saved has the same live codes, and each old code is as far through its rest.
pub spec fn CodeBook.is_saved_as(self, saved: SavedCodes) -> Bool {
  @retired_count == saved.retired_count
    and (every parcel: Text { @has_code(parcel, saved.live.get(parcel)) })
    and every code: SavedCode { saved.retired.get(code) == @retired_at(code - 1_000_000) }
}

spec fn CodeBook.has_code(self, parcel: Text, saved: SavedCode?) -> Bool {
  if @code_of(parcel) is some(code) {
    saved is some(same) and same == code.value() + 1_000_000
  } else {
    saved is none
  }
}

// The parcel has a live code, and `typed` is exactly what its recipient was told.
pub spec fn CodeBook.accepts(self, parcel: Text, typed: Str) -> Bool {
  @code_of(parcel) is some(code) and typed == code.expose()
}

// `typed` can't be this parcel's code until `retired_count` has reached the result.
pub spec fn CodeBook.barred_until(self, parcel: Text, typed: Str) -> Int {
  claim if @accepts(parcel, typed) { result <= @retired_count }

  if @holder_of(typed) is some(holder) and holder != parcel { return @retired_count + 1 + 500_000 }
  if parse(typed) is some(number) { @end_of_rest(number) } else { 0 }
}

// No code has come any closer to being given to another parcel, except by the count going up.
pub spec fn CodeBook.keeps_bars_of(self, before: CodeBook) -> Bool {
  @retired_count >= before.retired_count and every parcel: Text {
    every typed: Text {
      @barred_until(parcel, typed) >= before.barred_until(parcel, typed)
    }
  }
}

spec fn CodeBook.end_of_rest(self, number: Int) -> Int {
  if @retired_at(number) is some(count) { count + 500_000 } else { 0 }
}

spec fn CodeBook.is_taken(self, number: Int) -> Bool {
  @retired_count < @end_of_rest(number) or @is_live(number)
}

spec fn CodeBook.is_live(self, number: Int) -> Bool {
  any _, code in @live { code.value() == number }
}

// Two runs of digits that are equally long have the same value only if they're the same digits.
proof fn one_spelling(first: [u8], second: [u8]) {
  require first.size == second.size, value_of_digits(first, 10) == value_of_digits(second, 10)
  require every byte in first { '0' <= byte <= '9' }
  require every byte in second { '0' <= byte <= '9' }

  claim first == second

  if first.size > 0 {
    one_spelling(first[..first.size - 1], second[..second.size - 1])
  }
}

pub proof fn one_save_has_one_book(first: CodeBook, second: CodeBook, saved: SavedCodes) {
  require first.is_saved_as(saved), second.is_saved_as(saved)

  claim every parcel: Text { identical(first.code_of(parcel), second.code_of(parcel)) }
  claim first.keeps_bars_of(second) and second.keeps_bars_of(first)

  prove every parcel: Text { identical(first.code_of(parcel), second.code_of(parcel)) }
  prove every number: Number {
    first.retired_at(number) == saved.retired.get(number + 1_000_000)
      and second.retired_at(number) == saved.retired.get(number + 1_000_000)
  }

  prove every number: Int { first.end_of_rest(number) == second.end_of_rest(number) }
  prove every typed: Text { first.holder_of(typed) == second.holder_of(typed) }
}
