// Saves that have the right key and the wrong contents, which only the package itself can make.

import ./helpers {
  bare_revision, deposit, first_format, key, new_bank, restore_and_cancel, small, start,
}

// "stored" has 0, "open" has 1 and "held" has 2, and there's a parcel with each other status.
fn busy_bank() -> SavedBank {
  var bank = new_bank([small, small, small])
  _ = deposit(edit bank, "stored", small)
  _ = deposit(edit bank, "flagged", small, start - 73h)
  _ = deposit(edit bank, "returned", small, start - 73h)
  _ = bank.collect(deposit(edit bank, "collected", small).code.expose(), start)
  expect bank.mark_returned("returned")

  for parcel in ["open", "held", "waiting"] { bank.rack.admit(parcel, small) }
  bank.open_doors.add("open")
  bank.saved()
}

// Returns the parcels whose doors were open.
fn restore_plain(plain: [u8]) -> List<Text> {
  save = encrypt(plain, key) else panic("the key is long enough")
  var (bank, parcels) = restore_and_cancel(save, bare_revision(0))

  // Whatever was accepted has to work as a bank.
  bank.expire(start + 73h)
  for parcel in bank.assigned() { _ = bank.withdraw(parcel) }
  parcels
}

type Fault =
  | no_storage_period
  | shared_compartment
  | shared_code
  | open_door_of_a_stranger
  | open_door_while_waiting
  | open_door_while_stored
  | held_out_of_service
  | deposit_under_another_id
  | stored_in_another_compartment
  | stored_in_no_compartment
  | left_no_such_compartment
  | collected_but_in_line
  | stored_without_a_code
  | code_without_a_deposit
  | code_after_pickup
  | code_that_never_rested
  | flagged_but_collected
  | flagged_with_another_deadline
  | flagged_without_its_extension
  | negative_extension
  | extension_over_the_limit
  | marks_end_at_another_revision

fn SavedBank.unused_code(self) -> codes.SavedCode {
  var code = 1_000_000
  while @codes.retired.has(code) or @codes.live.values().has(code) { code += 1 }
  code
}

fn SavedBank.spoil(edit self, fault: Fault) {
  match fault {
    :no_storage_period => @storage_period = 0s
    :shared_compartment => @rack.parcels["held"].compartment = 0
    :shared_code => {
      original = Assignment { parcel: "held", compartment: 2, deadline: start }
      @deposits["held"] = Deposit { original, fate: :stored }
      @codes.live["held"] = @codes.live["stored"]
    }
    :open_door_of_a_stranger => @open_doors.add("stranger")
    :open_door_while_waiting => @open_doors.add("waiting")
    :open_door_while_stored => @open_doors.add("stored")
    :held_out_of_service => @rack.compartments[2].is_in_service = false
    :deposit_under_another_id => @deposits["collected"].original.parcel = "stranger"
    :stored_in_another_compartment => @deposits["stored"].original.compartment = 2
    :stored_in_no_compartment => @rack.parcels["stored"].compartment = none
    :left_no_such_compartment => @deposits["collected"].original.compartment = 3
    :collected_but_in_line => {
      entry = @rack.parcels.swap_remove("waiting") else panic("it's there")
      @rack.parcels["collected"] = entry
    }
    :stored_without_a_code => @codes.live.clear()
    :code_without_a_deposit => @codes.live["open"] = @unused_code()
    :code_after_pickup => @codes.live["collected"] = @unused_code()
    :code_that_never_rested => {
      @codes.retired.retain((_, count) => count != 3)
      @codes.retired_count = 2
    }
    :flagged_but_collected => @to_return["collected"] = @deposits["collected"].original
    :flagged_with_another_deadline => @to_return["flagged"].deadline += 1h
    :flagged_without_its_extension => @deposits["flagged"].extension = 1h
    :negative_extension => @deposits["stored"].extension = -1us
    :extension_over_the_limit => @deposits["stored"].extension = 72h + 1us
    :marks_end_at_another_revision => @revision += 1
  }
}

test "a save whose contents break a rule is refused, though its key is right" {
  var saved = busy_bank()
  expect restore_plain(bytes.encode(saved)) == ["open"]
  saved.spoil(each(Fault.all))
  expect restore_plain(bytes.encode(saved)) fails :invalid
}

test "a save with more compartments than a bank can have is refused" {
  set_time_limit(120s)
  var saved = new_bank([small]).saved()
  saved.rack.compartments = List.filled(500_001, saved.rack.compartments[0])
  expect restore_plain(bytes.encode(saved)) fails :invalid
}

test "contents that are cut short or added to are refused" {
  plain = bytes.encode(busy_bank())
  for size in 0..plain.size { expect restore_plain(plain[..size]) fails :invalid }
  expect restore_plain(plain + [0]) fails :invalid
}

test "no change to a bit of the contents causes a panic" {
  set_time_limit(120s)
  plain = bytes.encode(busy_bank())
  for at in 0..plain.size {
    for bit in 0..8 {
      var altered = copy plain
      altered[at] ^= u8(1) << bit
      _ = restore_plain(altered) catch :invalid { [] }
    }
  }
}

// tests/restarts.tests checks the rest of this save, which a user can see.
test "the old codes in a save of the first format are still resting" {
  (bank, _) = restore_and_cancel(first_format, bare_revision(0))
  saved = bank.saved().codes
  expect saved.retired_count == 3
  expect saved.retired == Map.of_pairs([(1_978_629, 1), (1_797_771, 2), (1_628_607, 3)])
}
