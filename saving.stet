// Saves a bank, and restores it. The caller keeps the key and stores the bytes.

part of lockers

import bytes { Bytes }
import ./codes { SavedCodes }
import ./encryption { decrypt, encrypt, min_key_size }
import ./history { Mark, marks_have_reached }
import ./rack { SavedRack }

pub data KeyTooShort {}

KeyTooShort is Shown {
  fn text(self) -> Text { "a key has to have at least {min_key_size} bytes" }
}

// If several apply, the first is given.
pub type RestoreError =
  | unreadable     // The key is wrong, or the save has been altered or cut short.
  | invalid        // The key is right, but the contents aren't those of any bank.
  | too_old        // Its revision is below the stamp's.
  | other_history  // It's another bank's, or it has changes that a restart left behind.

RestoreError is Shown {
  fn text(self) -> Text {
    match self {
      :unreadable => "the key is wrong, or the save is damaged"
      :invalid => "the save's contents break the bank's rules"
      :too_old => "the save is older than the lowest revision to accept"
      :other_history => "the save is another bank's, or was left behind by a restart"
    }
  }
}

// What a save holds, before it's encrypted. Later versions have to read it, as saved/ checks.
data SavedBank is Bytes {
  rack: SavedRack,
  storage_period: Duration,
  open_doors: Set<Text>,
  deposits: Map<Text, Deposit>,
  // These are current assignments. Their order is kept, since that settles ties in `flagged`.
  to_return: Map<Text, Assignment>,
  codes: SavedCodes,
  revision: Size,
  // It's empty in a save from before there were stamps.
  marks: List<Mark> = [],
}

// Saves have always had the field under this name.
Deposit is Bytes { original as "assignment" }

// Returns the whole bank, even with doors open, encrypted with a key of at least 16 random bytes.
// Store the save, then its stamp, and only then open a door, send a code or promise a deadline.
pub fn Bank.save(self, key: [u8]) -> List<u8> fails KeyTooShort {
  // The 16 is spelled out, so that a slip in `min_key_size` would fail the proof.
  claim succeeds == (key.size >= 16)
  claim if succeeds {
    contents_of(result, key) is some(contents)
      and @is_saved_as(contents)
      and not contents.marks.is_empty()
  }

  saved = @saved()
  plain = bytes.encode(saved)
  prove bytes.try_decode<SavedBank>(plain) == saved
  encrypt(plain, key) else fail KeyTooShort {}
}

// Names the bank as it is now, so that `restore` can accept only this state and those that come
// from it. It's no secret, but keep it where someone who could swap the save can't change it.
pub fn Bank.stamp(self) -> Stamp {
  claim result.revision == @revision and @has_reached(result)

  @history.stamp(@revision)
}

// Returns the bank as it was saved, and a reservation for each door that was open, lowest
// compartment first. Pass the stamp that you stored last. A save is refused unless it has every
// change up to that stamp, because a code that has been used would work again.
pub fn Bank.restore(save: [u8], key: [u8], stamp: Stamp) -> (Bank, List<Reservation>)
    fails RestoreError uses Random {
  claim if succeeds {
    contents_of(save, key) is some(saved) and result.0.is_saved_as(saved)
  }

  claim if succeeds { result.0.revision >= stamp.revision }
  claim if fails :too_old {
    contents_of(save, key) is some(saved) and saved.revision < stamp.revision
  }

  claim if succeeds {
    contents_of(save, key) is some(saved) and marks_have_reached(saved.marks, stamp)
  }

  claim if fails :other_history {
    contents_of(save, key) is some(saved) and not marks_have_reached(saved.marks, stamp)
  }

  // It's a new run, so no earlier reservation or stamp has its id.
  claim if succeeds {
    last History.new returned begun and identical(result.0.history, begun)
  }

  claim if succeeds { result.0.has_open_doors(result.1) }

  plain = decrypt(save, key) else fail :unreadable
  saved = bytes.try_decode<SavedBank>(plain) else fail :invalid
  marks = saved.marks
  bank = Bank.from_saved(saved) else fail :invalid
  if bank.revision < stamp.revision { fail :too_old }
  if not stamp.is_reached_by(marks) { fail :other_history }
  reservations = bank.reservations()
  (bank, reservations)
}

fn Bank.saved(self) -> SavedBank {
  claim @is_saved_as(result) and not result.marks.is_empty()

  SavedBank {
    rack: @rack.saved(),
    storage_period: @storage_period,
    open_doors: @open_doors,
    deposits: @deposits,
    to_return: @to_return,
    codes: @codes.saved(),
    revision: @revision,
    marks: @history.marks(@revision),
  }
}

// Returns none if what was saved breaks a bank's rules.
fn Bank.from_saved(take saved: SavedBank) -> Bank? {
  claim if result is some(bank) { bank.is_saved_as(old saved) }

  if saved.storage_period <= 0s or saved.rack.compartments.size > max_live_codes { return none }

  // A save's last mark names the very state that was saved, and the new run goes on from there.
  // With a lower one, the restart would pass for a change. With a higher one, the run would seem to
  // have changed nothing when it came to that revision, and would give out another run's stamp.
  if saved.marks.last() is some(mark) and mark.revision != saved.revision { return none }

  restored_rack = try Rack.restore(saved.rack)
  restored_codes = try CodeBook.restore(saved.codes)
  if not saved.agrees_with_rack(restored_rack) { return none }
  if not saved.agrees_with_codes(restored_codes) { return none }
  for _, deposit in saved.deposits {
    if not 0s <= deposit.extension <= saved.storage_period { return none }
  }

  for parcel, current in saved.to_return {
    deposit = try saved.deposits.get(parcel)
    if deposit.fate is not :expired or deposit.current() != current { return none }
  }

  SavedBank { storage_period, open_doors, deposits, to_return, revision, marks, .. } = take saved
  Bank {
    rack: restored_rack,
    storage_period,
    open_doors,
    deposits,
    to_return,
    codes: restored_codes,
    history: History.new(marks),
    revision,
  }
}

// True if each open door and each stored parcel has its compartment, no parcel that has left still
// has one, and none that's out of service is only held.
fn SavedBank.agrees_with_rack(self, restored: Rack) -> Bool {
  claim if result {
    every parcel in @open_doors {
      restored.compartment_of(parcel) is not none and not @deposits.has(parcel)
    }
  }

  claim if result {
    every parcel, deposit in @deposits {
      deposit.original.parcel == parcel
        and if deposit.fate is :stored {
          restored.compartment_of(parcel) == deposit.original.compartment
        } else {
          not restored.has(parcel)
        }
    }
  }

  claim if result {
    every parcel: Text {
      if restored.compartment_of(parcel) is some(number) and not restored.is_in_service(number) {
        @open_doors.has(parcel) or @deposits.has(parcel)
      }
    }
  }

  for parcel in @open_doors {
    if restored.compartment_of(parcel) is none or @deposits.has(parcel) { return false }
  }

  for parcel, deposit in @deposits {
    original = deposit.original
    if original.parcel != parcel or original.compartment >= restored.count() { return false }
    if deposit.fate is :stored {
      if restored.compartment_of(parcel) != original.compartment { return false }
    } else if restored.has(parcel) {
      return false
    }
  }

  for parcel in restored.by_arrival() {
    if restored.compartment_of(parcel) is some(number) and not restored.is_in_service(number) {
      if not @open_doors.has(parcel) and not @deposits.has(parcel) { return false }
    }
  }

  true
}

// True if exactly the stored parcels have codes, and each of the others has retired one.
fn SavedBank.agrees_with_codes(self, restored: CodeBook) -> Bool {
  restored.holders().all(parcel => @deposits.get(parcel)?.fate is some(:stored))
    and @deposits.all((parcel, deposit) => {
      deposit.fate is not :stored or restored.code_of(parcel) is not none
    })
    and restored.retired_count == @deposits.values().count(deposit => deposit.fate is not :stored)
}

// Only `restore` may call this, or a door would have two reservations.
fn Bank.reservations(self) -> List<Reservation> {
  claim @has_open_doors(result)

  var doors = List<Reservation>()
  for compartment in 0..@rack.count() {
    invariant every parcel: Text {
      if @status(parcel) is some(:door_open(number)) and number < compartment {
        any i in 0..doors.size { doors[i].parcel == parcel }
      }
    }

    if @rack.parcel_in(compartment) is some(parcel) and @open_doors.has(parcel) {
      doors.push(Reservation { parcel, compartment, run: @history.run })
    }
  }

  doors
}

// What a save holds, for the claims to speak of.
fn contents_of(save: [u8], key: [u8]) -> SavedBank? {
  bytes.try_decode<SavedBank>(try decrypt(save, key))
}

// The save holds all of this bank, and has reached the same stamps. Empty marks are excused because
// a save from before stamps has none, while the bank that's restored from it has its new run's at
// once. `save` claims that it never writes empty marks, so no newer save is excused.
spec fn Bank.is_saved_as(self, saved: SavedBank) -> Bool {
  @rack.is_saved_as(saved.rack)
    and @codes.is_saved_as(saved.codes)
    and @storage_period == saved.storage_period
    and @revision == saved.revision
    and @open_doors == saved.open_doors
    and @deposits == saved.deposits
    and @to_return == saved.to_return
    and (saved.marks.is_empty() or every stamp: Stamp {
      marks_have_reached(saved.marks, stamp) == @history.has_reached(stamp, @revision)
    })
}

// These are exactly the doors that are open, lowest compartment first.
spec fn Bank.has_open_doors(self, doors: [Reservation]) -> Bool {
  (every i in 0..doors.size { @status(doors[i].parcel) == :door_open(doors[i].compartment) })
    and (every i in 0..doors.size { doors[i].run == @history.run })
    and (every i in 1..doors.size { doors[i - 1].compartment < doors[i].compartment })
    and every parcel: Text {
      if @status(parcel) is some(:door_open(_)) {
        any i in 0..doors.size { doors[i].parcel == parcel }
      }
    }
}

// A save leaves out nothing that a bank's answers depend on.
internal proof fn one_save_has_one_bank(first: Bank, second: Bank, save: [u8], key: [u8]) {
  require contents_of(save, key) is some(saved)
    and first.is_saved_as(saved)
    and second.is_saved_as(saved)

  claim every parcel: Text { first.status(parcel) == second.status(parcel) }
  claim every parcel: Text { identical(first.code_of(parcel), second.code_of(parcel)) }
  claim first.revision == second.revision and first.has_same_setup_and_line(second)
  claim first.revives_no_code_of(second) and second.revives_no_code_of(first)

  if contents_of(save, key) is some(saved) {
    rack.one_save_has_one_rack(first.rack, second.rack, saved.rack)
    codes.one_save_has_one_book(first.codes, second.codes, saved.codes)
  }
}
