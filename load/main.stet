// Runs the largest bank, and a small one for so long that its codes come around again, with
// restarts. Unlike the tests, it draws the system's own random numbers. test/load.sh builds it and
// runs it.

import lockers { Assignment, Bank, Dimensions }

const box = Dimensions { width: 100, height: 100, depth: 100 }
const monday = Moment.from_seconds(1_800_000_000)
const key = "a key of thirty-two bytes, or so"

fn deposit(edit bank: Bank, parcel: Text) -> Text {
  :reserved(reservation) = bank.reserve(parcel, box, monday) else panic("{parcel} got no door")
  bank.confirm(reservation, monday).code.expose()
}

// Returns how long the slower of saving and restoring took.
fn restart(edit bank: Bank, name: Str) -> Duration {
  began = Clock.monotonic()
  save = bank.save(key)
  saved = Clock.monotonic()
  (restored, doors) = Bank.restore(save, key, bank.stamp())
  for _ in take doors { panic("no door was open") }
  saving = saved - began
  restoring = Clock.monotonic() - saved
  Console.print("{name}: {save.size} bytes, saved in {saving} and restored in {restoring}")
  bank = restored
  max(saving, restoring)
}

fn use_the_largest_bank() {
  var bank = Bank.new(List.filled(500_000, box), 72h)
  codes = List.filled_by(20, n => deposit(edit bank, "parcel {n}"))
  for n in 10..20 { _ = bank.extend("parcel {n}", 72h, monday) }
  _ = restart(edit bank, "500,000 compartments")
  for n, digits in codes {
    now = if n < 10 { monday } else { monday + 144h }
    if bank.collect(digits, now).compartment != n { panic("code {n} opened the wrong door") }
  }
}

fn take_out_the_largest_bank() {
  var bank = Bank.new(List.filled(500_000, box), 72h)
  for number in reverse 0..500_000 { _ = bank.take_out_of_service(number) }
  out = bank.out_of_service()
  if out.size != 500_000 or not out.is_sorted() { panic("the list is wrong") }

  :waiting = bank.reserve("parcel", box, monday) else panic("the parcel should wait")
  _ = restart(edit bank, "500,000 out of service")
  for number in reverse 0..500_000 { _ = bank.put_back_in_service(number) }
  if bank.status("parcel") != :assigned(499_999) { panic("it should have the first one back") }
  _ = bank.take_out_of_service(499_999)
  if bank.status("parcel") != :assigned(0) { panic("it should have moved to the lowest number") }
}

fn use_the_codes_again() {
  var bank = Bank.new([box], 72h), last_use = Map<Text, Int>()
  for n in 0..1_000_000 {
    digits = deposit(edit bank, "parcel {n}")
    if last_use.get(digits) is some(earlier) and n - earlier <= 500_000 {
      panic("parcel {n} got the code of parcel {earlier}")
    }

    last_use[digits] = n
    if n % 2 == 0 { _ = bank.collect(digits, monday) } else { bank.expire(monday + 73h) }
    if n == 750_000 { _ = restart(edit bank, "750,000 deposits") }
  }

  // The first half are all different. The second half draws from 500,000 codes at a time, and
  // finds 1 - 1/e of those that were still unused. That makes 816,060, give or take some hundreds.
  if not 810_000 <= last_use.size <= 822_000 { panic("{last_use.size} codes were used") }
}

fn extend_in_the_smallest_steps() {
  var bank = Bank.new([box], 1s)
  digits = deposit(edit bank, "parcel")
  for _ in 0..1_000_000 { _ = bank.extend("parcel", 1us, monday) }
  is_granted = (bank.extend("parcel", 1us, monday).deadline > monday) catch :over_limit { false }
  if is_granted { panic("the extensions went over the limit") }
  if bank.collect(digits, monday + 2s).deadline != monday + 2s { panic("the deadline is wrong") }
}

fn restart_a_busy_bank() {
  var bank = Bank.new(List.filled(200, box), 72h), used = Set<Text>()
  for n in 0..200_000 {
    if n == 100_000 and restart(edit bank, "100,000 deposits") >= 1s { panic("it was too slow") }
    digits = deposit(edit bank, "parcel {n}")
    used.add(digits)
    _ = bank.collect(digits, monday)
  }

  if used.size != 200_000 { panic("a code was issued twice") }
  :already_deposited(first) = bank.reserve("parcel 0", box, monday) else panic("it was forgotten")
  if first != (Assignment { parcel: "parcel 0", compartment: 0, deadline: monday + 72h }) {
    panic("the first parcel's assignment is now {first}")
  }
}

fn main() {
  use_the_largest_bank()
  take_out_the_largest_bank()
  use_the_codes_again()
  extend_in_the_smallest_steps()
  restart_a_busy_bank()
}
