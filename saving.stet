// Saves a bank, and restores it. The caller keeps the key and stores the bytes.

part of lockers

import bytes { Bytes }
import ./codes { SavedCodes }
import ./encryption { decrypt, encrypt, min_key_size }
import ./rack { SavedRack }

pub data KeyTooShort {}

KeyTooShort is Shown {
  fn text(self) -> Text { "a key has to have at least {min_key_size} bytes" }
}

pub type RestoreError =
  | unreadable  // The key is wrong, or the save has been altered or cut short.
  | invalid     // The key is right, but the contents aren't those of any bank.
  | too_old     // Nothing else is wrong with it.

RestoreError is Shown {
  fn text(self) -> Text {
    match self {
      :unreadable => "the key is wrong, or the save is damaged"
      :invalid => "the save's contents break the bank's rules"
      :too_old => "the save is older than the lowest revision to accept"
    }
  }
}

// What a save holds, before it's encrypted. Later versions have to read it, as saved/ checks.
data SavedBank is Bytes {
  rack: SavedRack,
  storage_period: Duration,
  open_doors: Set<Text>,
  deposits: Map<Text, Deposit>,
  // Its order is kept, since that settles ties in `flagged`.
  to_return: Map<Text, Assignment>,
  codes: SavedCodes,
  revision: Size,
}

// Returns the whole bank, even with doors open, encrypted with a key of at least 16 random bytes.
// Store the save, then its revision, and only then open a door or send a code.
pub fn Bank.save(self, key: [u8]) -> List<u8> fails KeyTooShort {
  encrypt(bytes.encode(@saved()), key) else fail KeyTooShort {}
}

// Returns the bank as it was saved, and a reservation for each door that was open, lowest
// compartment first. Pass the revision that you stored last as `lowest_revision`, because a code
// that has been used since an older save would work again.
pub fn Bank.restore(save: [u8], key: [u8], lowest_revision: Int) -> (Bank, List<Reservation>)
    fails RestoreError {
  plain = decrypt(save, key) else fail :unreadable
  saved = bytes.try_decode<SavedBank>(plain) else fail :invalid
  bank = Bank.from_saved(saved) else fail :invalid
  if bank.revision < lowest_revision { fail :too_old }
  reservations = bank.reservations()
  (bank, reservations)
}

fn Bank.saved(self) -> SavedBank {
  SavedBank {
    rack: @rack.saved(),
    storage_period: @storage_period,
    open_doors: @open_doors,
    deposits: @deposits,
    to_return: @to_return,
    codes: @codes.saved(),
    revision: @revision,
  }
}

// Returns none if what was saved breaks a bank's rules.
fn Bank.from_saved(take saved: SavedBank) -> Bank? {
  if saved.storage_period <= 0s or saved.rack.compartments.size > max_live_codes { return none }
  restored_rack = try Rack.restore(saved.rack)
  restored_codes = try CodeBook.restore(saved.codes)
  if not saved.agrees_with_rack(restored_rack) { return none }
  if not saved.agrees_with_codes(restored_codes) { return none }
  for parcel, assignment in saved.to_return {
    if saved.deposits.get(parcel) != (Deposit { assignment, fate: :expired }) { return none }
  }

  SavedBank { storage_period, open_doors, deposits, to_return, revision, .. } = take saved
  Bank {
    rack: restored_rack,
    storage_period,
    open_doors,
    deposits,
    to_return,
    codes: restored_codes,
    revision,
  }
}

// True if each open door and each stored parcel has its compartment, no parcel that has left still
// has one, and none that's out of service is only held.
fn SavedBank.agrees_with_rack(self, restored: Rack) -> Bool {
  for parcel in @open_doors {
    if restored.compartment_of(parcel) is none or @deposits.has(parcel) { return false }
  }

  for parcel, deposit in @deposits {
    stay = deposit.assignment
    if stay.parcel != parcel or stay.compartment >= restored.count() { return false }
    if deposit.fate is :stored {
      if restored.compartment_of(parcel) != stay.compartment { return false }
    } else if restored.has(parcel) {
      return false
    }
  }

  for parcel in restored.by_arrival() {
    if restored.compartment_of(parcel) is some(number) and not restored.is_in_service(number) {
      if not @open_doors.has(parcel) and not @deposits.has(parcel) { return false }
    }
  }

  true
}

// True if exactly the stored parcels have codes, and each of the others has retired one.
fn SavedBank.agrees_with_codes(self, restored: CodeBook) -> Bool {
  restored.holders().all(parcel => @deposits.get(parcel)?.fate is some(:stored))
    and @deposits.all((parcel, deposit) => {
      deposit.fate is not :stored or restored.code_of(parcel) is not none
    })
    and restored.retired_count == @deposits.values().count(deposit => deposit.fate is not :stored)
}

// Only `restore` may call this, or a door would have two reservations.
fn Bank.reservations(self) -> List<Reservation> {
  var doors = List<Reservation>()
  for compartment in 0..@rack.count() {
    if @rack.parcel_in(compartment) is some(parcel) and @open_doors.has(parcel) {
      doors.push(Reservation { parcel, compartment })
    }
  }

  doors
}
