// README.md's steps for storing a bank, on a simulated disk.

import lockers { WrongCode }
import sim { FaultKind }
import system { FakeDisk }
import tasks
import ../helpers { book, key, new_bank, restore, stamp_from }

with Fs, Disk, FileInfo, FileControl = FakeDisk.new(), Turn = Semaphore.new(1)

fn new_desk() -> Desk { Desk { bank: new_bank(), key: copy key.bytes } }

// Returns the parcel's code.
fn deliver_book(parcel: Text) -> Text {
  deliver(parcel, book, _ => {}) else panic("{parcel} got no door")
}

fn stored_stamp() -> Stamp { stamp_from(io.read_text("bank.revision")) }

test "two pickups at once both outlast a restart" with Lockers = new_desk() {
  codes = ["A", "B"].map(parcel => deliver_book(parcel))
  opened = simulate(only: [], () => tasks.map(codes, digits => pick_up(digits)?.compartment))
  expect opened == [0, 1]

  var bank = restore(io.read("bank.save"), stored_stamp())
  for parcel in ["A", "B"] { expect bank.status(parcel) is some(:collected(_)) }
  for digits in codes { expect bank.collect(digits, Clock.now()) fails WrongCode {} }
}

test "two deposits at once both outlast a restart" with Lockers = new_desk() {
  store()
  codes = simulate(only: [], () => tasks.map(["A", "B"], parcel => deliver_book(parcel)))

  var bank = restore(io.read("bank.save"), stored_stamp())
  opened = codes.map(digits => bank.collect(digits, Clock.now()))
  expect opened.map(stay => stay.parcel) == ["A", "B"]
  expect opened.map(stay => stay.compartment).sorted() == [0, 1]
  for digits in codes { expect bank.collect(digits, Clock.now()) fails WrongCode {} }
}

// A and B are in the bank already. There's room for one more, until one of those is collected.
type Newcomer = c | d
type Visit = courier(Newcomer) | recipient_of_a | recipient_of_b | staff
type Visits = List<Visit> where 2 <= it.size <= 4

// What people have seen and heard, which a power cut doesn't undo.
type News = door(Text, Size) | code(Text, Text) | no_door(Text) | code_is_used(Text)

shared port Street = Gossip { tell, all }

type Gossip { news: List<News> = [] }

fn Gossip.tell(edit self, news: News) { @news.push(news) }

fn Gossip.all(self) -> List<News> { @news }

fn make_visit(visit: Visit, codes: [Text]) {
  if visit is :courier(newcomer) {
    parcel = newcomer.name
    code = deliver(parcel, book, number => Street.tell(:door(parcel, number)))
    Street.tell(if code is some(digits) { :code(parcel, digits) } else { :no_door(parcel) })
  } else if visit is :staff {
    // They get every reservation back, even while its courier holds the old one, and confirm it.
    var sent = List<News>()
    for door in take Lockers.recover() {
      parcel = door.parcel
      sent.push(:code(parcel, Lockers.confirm(door) else panic("it was refused")))
    }

    store()
    for news in sent { Street.tell(news) }
  } else {
    _ = pick_up(codes[if visit is :recipient_of_a { 0 } else { 1 }])
    Street.tell(:code_is_used(if visit is :recipient_of_a { "A" } else { "B" }))
  }
}

test "a restart has all that anyone was told, however visits overlap and whenever the power fails" (
  visits: Visits,
) with Lockers = new_desk(), Street = Gossip {} {
  set_time_limit(120s)
  codes = ["A", "B"].map(parcel => deliver_book(parcel))
  faults = each<List<FaultKind>>([], [:error, :slow, :cancel, :task_panic])
  simulate(only: faults, () => {
    Disk.power_loss_after = Sim.below(30 * visits.size)
    _ = tasks.map(visits, visit => tasks.isolated(() => make_visit(visit, codes)) catch _ {})
  })

  Disk.restart(Sim.below(9))
  var (bank, doors) = Bank.restore(io.read("bank.save"), key, stored_stamp())
  for news in Street.all() {
    expect match news {
      :door(parcel, number) => bank.status(parcel) == :door_open(number)
        or (bank.status(parcel) is some(:stored(stay)) and stay.compartment == number)
      :code(parcel, digits) => bank.code_of(parcel).map(code => code.expose()) == digits
      // After a fault, the courier who had this parcel's door may have canceled it.
      :no_door(parcel) => bank.status(parcel) is not none or not faults.is_empty()
      :code_is_used(parcel) => bank.status(parcel) is some(:collected(_))
    }
  }

  for door in take doors { expect bank.cancel(door) }
}
