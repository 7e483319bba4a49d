// Tells a bank's own later saves from all others.
//
// A revision can't do that alone, since another bank reaches the same numbers, and so does a bank
// that's restarted from the save before its last. So each run of a bank, from `new` or `restore`
// on, has a random id. A run never goes back, so an id and a revision name one state.

import uuid { Uuid }

// A run, and the highest revision that it reached on the way to this bank.
pub data Mark { run: Uuid, revision: Size }

// Names one state of one bank. Store it as its text, and read that back with `Stamp.parse`.
pub type Stamp {
  pub readonly revision: Int,
  // It's none for a bare revision, which is what callers stored before there were stamps.
  run: Uuid?,
}

pub Stamp is Equal

// It begins with a word, so that one that's cut short can't pass for a bare revision.
pub Stamp is Shown {
  fn text(self) -> Text {
    if @run is some(run) { "revision {@revision} of {run}" } else { "{@revision}" }
  }
}

// Reads a stamp's text, or a bare revision. Returns none for anything else.
pub fn Stamp.parse(text: Str) -> Stamp? {
  if text.to_int() is some(revision) { return Stamp { revision, run: none } }
  (revision, run) = (try text.strip_prefix("revision ")).cut_text(" of ")
  Stamp { revision: try revision.to_int(), run: try uuid.parse(try run) }
}

// True if a bank with these marks has been in the stamped state. A bare revision names no run, so
// it rules nothing out here.
internal fn Stamp.is_among(self, marks: [Mark]) -> Bool {
  claim result == @is_on_way(marks)

  run = @run else return true
  marks.any(mark => mark.run == run and mark.revision >= @revision)
}

pub type History {
  pub readonly run: Uuid,
  // Oldest first. None is ever dropped, since the bank can't know which stamp was stored last.
  earlier: List<Mark>,
}

// Begins a run, which goes on from the last of these marks.
pub fn History.new(take earlier: List<Mark>) -> History uses Random {
  claim result.began_after(old earlier)
  claim last Random.bytes returned drawn and drawn.size == 16 and result.run == uuid.v4(drawn)

  History { run: uuid.v4(Random.bytes(16)), earlier }
}

// The way to a bank that's now at this revision. A run that has changed nothing leaves no mark, so
// a restart alone changes neither the save nor the stamp.
pub fn History.marks(self, revision: Size) -> List<Mark> {
  claim every stamp: Stamp { stamp.is_on_way(result) == @has_passed(stamp, revision) }

  if @earlier.last()?.revision == revision { return @earlier }
  @earlier + [Mark { run: @run, revision }]
}

pub fn History.stamp(self, revision: Size) -> Stamp {
  claim result.revision == revision and result.run is not none
  claim @has_passed(result, revision)

  // Once the run has changed anything, no earlier run's other saves can meet the stamp.
  claim if not @earlier.any(mark => mark.revision == revision) { result.run == @run }

  run = if @earlier.last() is some(mark) and mark.revision == revision { mark.run } else { @run }
  Stamp { revision, run }
}

internal spec fn Stamp.is_on_way(self, marks: [Mark]) -> Bool {
  if @run is some(run) {
    any mark in marks { mark.run == run and mark.revision >= @revision }
  }
}

pub spec fn History.has_passed(self, stamp: Stamp, revision: Size) -> Bool {
  stamp.is_on_way(@earlier)
    or (stamp.run == @run and stamp.revision <= revision and @earlier.last()?.revision != revision)
}

pub spec fn History.began_after(self, marks: [Mark]) -> Bool { @earlier == marks }

pub spec fn History.began_by(self, revision: Size) -> Bool {
  if @earlier.last() is some(mark) { mark.revision <= revision }
}
