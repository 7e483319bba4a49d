// Runs a bank of parcel lockers. The caller works the doors, and passes in the time.
//
// This file has the bank and lists its rules. Its calls are in the parts: depositing.stet gives a
// parcel a compartment, stays.stet keeps it there until it's collected or flagged, service.stet
// takes compartments out of service, and saving.stet carries a bank across a restart. rules.stet
// says what each rule means, by topic.

pub module

part depositing, stays, service, saving, rules

// A crash would lose track of every parcel in the bank.
must only panic explicitly

import ./codes { CodeBook, max_live_codes }
import ./dimensions
import ./history { History }
import ./rack { Rack }

pub type Millimeters = dimensions.Millimeters
pub type Dimensions = dimensions.Dimensions
pub type PickupCode = codes.PickupCode
pub type Stamp = history.Stamp

// Where a confirmed parcel was put, and the last moment at which it can be collected. That
// deadline is the current one, with any extensions, everywhere but in `already_deposited`.
pub data Assignment { parcel: Text, compartment: Size, deadline: Moment }

// A Size is the number of a compartment, and an Assignment has the current deadline.
pub type Status =
  | waiting
  | assigned(Size)  // It has left the overflow list, and the compartment is held for it.
  | door_open(Size)
  | stored(Assignment)
  | collected(Assignment)
  | flagged(Assignment)  // Its deadline has passed, and it has to be taken out and sent back.
  | returned(Assignment)

pub type SetupError = storage_period_not_positive | too_many_compartments

SetupError is Shown {
  fn text(self) -> Text {
    match self {
      :storage_period_not_positive => "the storage period has to be longer than zero"
      :too_many_compartments => "six-digit codes allow at most {max_live_codes} compartments"
    }
  }
}

// It's unique because a copy would give out the same compartments a second time.
pub unique type Bank {
  rack: Rack,
  storage_period: Duration,
  open_doors: Set<Text> = Set(),
  // An entry is never removed, so that a retry is recognized however late it comes.
  deposits: Map<Text, Deposit> = Map(),
  // The expired parcels that haven't been taken away yet, each with a copy of its deposit's current
  // assignment. The copy can't go stale, since an expired parcel can't be extended.
  to_return: Map<Text, Assignment> = Map(),
  codes: CodeBook,
  history: History,
  // It rises with every call that changes anything, so it tells the caller when to save.
  pub readonly revision: Size = 0,
}
  // The setup. Only the two calls in service.stet change which compartments are in service.
  claim @has_valid_setup()
  claim every pub method { @keeps_setup_of(old self) }
  claim every pub method except [take_out_of_service, put_back_in_service] {
    @rack.has_same_compartments(old @rack)
  }

  // Compartments. A parcel is given the smallest that's left once older parcels have had theirs,
  // whether it's new or comes from the overflow list. `collect` has a claim of its own for that.
  claim @rack.is_sound()
  claim @gives_each_open_door_a_compartment()
  claim @holds_nothing_out_of_service()
  claim every pub method except [collect] { @rack.has_chosen_well(old @rack, none) }

  // The line. Whichever call frees a compartment, it can only go to the oldest waiting parcel that
  // fits. So a parcel only waits behind a later one if `take_out_of_service` took its hold.
  claim every pub method { @keeps_line_of(old self) }
  claim every pub method { @puts_newcomers_last_since(old self) }
  claim every pub method except [take_out_of_service] { @rack.passes_nobody_over_since(old @rack) }

  // Confirmed deposits.
  claim @keeps_deposits_in_place_while_stored()
  claim @returns_only_expired_parcels()
  claim every pub method { @remembers_deposits_of(old self) }

  // Codes. proved.stet shows from the last of these that an old code stays dead.
  claim @has_codes_for_just_the_stored()
  claim @counts_rest_in_ended_stays()
  claim every pub method { @revives_no_code_of(old self) }

  // Extensions. No call but `extend` grants any time, or takes any back.
  claim @has_extensions_within_limit()
  claim every pub method except [extend] { @has_same_extensions(old self) }

  // The revision.
  claim every pub method { @has_counted_changes_since(old self) }
  claim every pub method { @has_counted_only_visible_changes_since(old self) }

  // Stamps. A run keeps its id and its past, so it disowns no reservation and no stamp.
  claim @history.starts_at_or_below(@revision)
  claim every pub method { identical(@history, old @history) }
  claim every pub method { @keeps_stamps_of(old self) }

// A compartment's number is its position in `compartments`, from 0. A parcel's deadline is
// `storage_period` after its deposit is confirmed, and `extend` can add as much again.
pub fn Bank.new(compartments: [Dimensions], storage_period: Duration) -> Bank fails SetupError
    uses Random {
  // The 500,000 is spelled out, so that a slip in `max_live_codes` would fail the proof.
  claim succeeds == (storage_period > 0s and compartments.size <= 500_000)
  claim if succeeds { result.revision == 0 }
  claim if succeeds {
    last History.new returned begun and identical(result.history, begun)
  }

  claim if succeeds {
    every parcel: Text { result.status(parcel) is none }
  }

  claim if succeeds {
    result.storage_period == storage_period
      and result.rack.count() == compartments.size
      and every number, size in compartments {
        result.rack.size_of(number) == size and result.rack.is_in_service(number)
      }
  }

  if storage_period <= 0s { fail :storage_period_not_positive }
  if compartments.size > max_live_codes { fail :too_many_compartments }
  Bank {
    rack: Rack.new(compartments),
    storage_period,
    codes: CodeBook.new(),
    history: History.new([]),
  }
}

// Returns none for a parcel that was never entered, or was canceled or withdrawn.
pub fn Bank.status(self, parcel: Text) -> Status? {
  // What's claimed of the rack is what a user is told.
  claim (result is some(:waiting)) == @rack.is_waiting(parcel)
  claim @rack.compartment_of(parcel) == match result {
    some(:assigned(number) | :door_open(number)) => some(number)
    some(:stored(stay)) => some(stay.compartment)
    some(:waiting | :collected(_) | :flagged(_) | :returned(_)) | none => none
  }

  if @deposits.get(parcel) is some(deposit) {
    return match deposit.fate {
      :stored => :stored(deposit.current())
      :collected => :collected(deposit.current())
      :expired if @to_return.has(parcel) => :flagged(deposit.current())
      :expired => :returned(deposit.current())
    }
  }

  if not @rack.has(parcel) { return none }
  compartment = @rack.compartment_of(parcel) else return :waiting
  if @open_doors.has(parcel) { :door_open(compartment) } else { :assigned(compartment) }
}
