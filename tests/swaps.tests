// A caller keeps README.md's steps, while the power fails and someone without the key copies and
// replaces the save.

import lockers { Bank, RestoreError }
import random
import ../helpers {
  bare_revision, first_format, key, new_bank, open, restore, restore_and_cancel, second_format,
  second_format_with_door, stamp_from, start,
}

// `save` and `stamp` are what's stored. Only the save can be swapped.
unique type Kiosk { bank: Bank, save: List<u8> = [], stamp: Text = "" }

// The last step of a store that's done before the power fails.
type Step = nothing | save | stamp

fn Kiosk.new() -> Kiosk {
  var kiosk = Kiosk { bank: new_bank() }
  kiosk.store()
  kiosk
}

fn Kiosk.store(edit self, until: Step = :stamp) {
  if until is :nothing { return }
  @save = @bank.save(key) catch e { panic("{e}") }
  if until is :stamp { @stamp = "{@bank.stamp()}" }
}

fn Kiosk.restart(edit self, save: [u8], until: Step = :stamp) {
  @save = copy save
  (bank, _) = restore_and_cancel(save, stamp_from(@stamp))
  @bank = bank
  @store(until)
}

// A courier's visit, with a store before the door opens and after it shuts. Returns the code.
fn Kiosk.deliver(edit self, parcel: Text, until: Step = :stamp) -> Text {
  door = open(edit @bank, parcel)
  @store()
  digits = @bank.confirm(door, start).code.expose()
  @store(until)
  digits
}

// Returns the door that opens.
fn Kiosk.pick_up(edit self, digits: Text, until: Step = :stamp) -> Size? {
  door = some(@bank.collect(digits, start).compartment) catch _ { none }
  @store(until)
  if until is :stamp { door } else { none }
}

// Stores A, and extends it as the power fails. Returns its code, and the saves before and after.
fn Kiosk.lose_an_extension(edit self) -> (Text, List<u8>, List<u8>) {
  digits = @deliver("A")
  x = @save
  _ = @bank.extend("A", 1h, start)
  @store(:save)
  (digits, x, @save)
}

test "a save that a restart left behind is refused once the bank has moved on" {
  var kiosk = Kiosk.new()
  (digits, x, y) = kiosk.lose_an_extension()
  kiosk.restart(x)
  expect kiosk.pick_up(digits) == 0
  expect kiosk.restart(y) fails :other_history
  expect kiosk.restart(x) fails :too_old
}

test "so is a save that was written by a restart which the power cut short" {
  var kiosk = Kiosk.new()
  (digits, x, y) = kiosk.lose_an_extension()
  until = each(Step.all)
  kiosk.restart(y, until)
  rewritten = kiosk.save

  if until is :stamp {
    expect kiosk.restart(x) fails :too_old
  } else {
    kiosk.restart(x)
    expect kiosk.pick_up(digits) == 0
    expect kiosk.restart(x) fails :too_old
    for save in [y, rewritten] { expect kiosk.restart(save) fails :other_history }
  }
}

test "a bank restarts after the power fails in a pickup, and again in the restart" {
  var kiosk = Kiosk.new()
  a = kiosk.deliver("A")
  b = kiosk.deliver("B")
  _ = kiosk.pick_up(a, each(Step.all))
  kiosk.restart(kiosk.save, each(Step.all))

  kiosk.restart(kiosk.save)
  expect kiosk.bank.status("A") is some(:stored(_) | :collected(_))
  expect kiosk.pick_up(b) == 1
}

test "another bank's save is refused, though it has the same key and a higher revision" {
  var first = Kiosk.new(), second = Kiosk.new()
  digits = first.deliver("A")
  for parcel in ["B", "C"] { _ = second.deliver(parcel) }
  own = first.save

  expect first.restart(second.save) fails :other_history
  first.restart(own)
  expect first.pick_up(digits) == 0
}

test "another bank's save with a lower revision is refused as too old" {
  var first = Kiosk.new(), second = Kiosk.new()
  for parcel in ["A", "B"] { _ = first.deliver(parcel) }
  _ = second.deliver("C")
  expect first.restart(second.save) fails :too_old
}

test "two banks from one save both accept its code, and then refuse each other's saves" {
  var original = Kiosk.new()
  digits = original.deliver("A")
  before = stamp_from(original.stamp)
  var first = restore(original.save, before), second = restore(original.save, before)
  expect first.collect(digits, start).compartment == 0
  expect second.collect(digits, start).compartment == 0
  expect first.revision == second.revision

  for (save, others) in [(first.save(key), second.stamp()), (second.save(key), first.stamp())] {
    expect restore(save, others) fails :other_history
    expect restore(save, before).revision == first.revision
  }
}

test "a save and a bare revision from before stamps restore, and are guarded once they're stored" {
  var kiosk = Kiosk.new()
  kiosk.stamp = "{bare_revision(6)}"
  kiosk.restart(second_format_with_door, each(Step.all))
  kiosk.restart(kiosk.save)
  expect kiosk.pick_up("077412") == 0
  expect kiosk.restart(second_format_with_door) fails :too_old
}

test "once it's been stored, an old bank refuses saves from before stamps, even if nothing changed" {
  var kiosk = Kiosk { bank: restore(second_format, bare_revision(14)) }
  kiosk.store()
  expect kiosk.restart(each(first_format, second_format)) fails :other_history
}

// The parcel has been sent this code, and `is_used` once the code has opened its door.
data Promise { parcel: Text, digits: Text, is_used: Bool = false }

fn Promise.is_kept_by(self, bank: Bank) -> Bool {
  if @is_used { return bank.status(@parcel) is some(:collected(_)) }

  // A pickup may have been saved as the power failed, before its door opened.
  bank.code_of(@parcel).map(code => code.expose()) == @digits
    or bank.status(@parcel) is some(:collected(_))
}

test "whichever save is swapped in, it's refused or has all that anyone was told" (seed: u64) {
  set_time_limit(120s)
  has_neighbor = each(false, true)
  var rng = random.new(seed)
  var kiosk = Kiosk.new(), neighbor = Kiosk.new(), promises = List<Promise>()
  var copies: List<List<u8>> = [kiosk.save, neighbor.save]

  for step in 0..20 {
    until = if rng.below(2) == 0 { :stamp } else { Step.all[rng.below(3)] }
    inside = List.filled_by(step, n => "parcel {n}").filter_map(parcel => {
      Promise { parcel, digits: (try kiosk.bank.code_of(parcel)).expose() }
    })

    if rng.below(3) >= inside.size {
      digits = kiosk.deliver("parcel {step}", until)
      if until is :stamp { promises.push(Promise { parcel: "parcel {step}", digits }) }
    } else {
      chosen = inside[rng.below(inside.size)]
      if rng.below(2) == 0 {
        _ = kiosk.bank.extend(chosen.parcel, 1h, start)
        kiosk.store(until)
      } else if kiosk.pick_up(chosen.digits, until) is not none {
        promises.push(Promise { ..chosen, is_used: true })
      }
    }

    // The neighbor has the same key, and is either idle or busier.
    if has_neighbor {
      _ = neighbor.pick_up(neighbor.deliver("the neighbor's {step}"))
    }

    for save in [kiosk.save, neighbor.save] { copies.push_unique(save) }

    var accepted = List<List<u8>>()
    for save in copies {
      (bank, _) = restore_and_cancel(save, stamp_from(kiosk.stamp)) catch RestoreError(_) {
        continue
      }

      expect promises.all(promise => promise.is_kept_by(bank))
      expect bank.status("the neighbor's 0") is none
      accepted.push(save)
    }

    expect accepted.has(kiosk.save)  // So it always restarts if nobody touches it.

    // The power may fail in a restart too, any number of times.
    var needs_restart = until is not :stamp or rng.below(4) == 0
    while needs_restart {
      ending = Step.all[rng.below(3)]
      swapped = accepted[rng.below(accepted.size)]
      kiosk.restart(if rng.below(2) == 0 { swapped } else { kiosk.save }, ending)
      copies.push_unique(kiosk.save)
      needs_restart = ending is not :stamp
    }
  }
}
