// Tells a bank's own later saves from all others.
//
// A revision can't do that alone, since another bank reaches the same numbers, and so does a bank
// that's restarted from the save before its last. So each run of a bank, from `new` or `restore`
// on, has a random id. A run never goes back, so an id and a revision name one state.

import uuid { Uuid }

// A run, and the highest revision that it reached on the way to this bank.
pub data Mark { run: Uuid, revision: Size }

// Names one state of one bank. Store it as its text, and read that back with `Stamp.parse`.
pub type Stamp {
  pub readonly revision: Int,
  // It's none for a bare revision, which is what callers stored before there were stamps.
  run: Uuid?,
}

pub Stamp is Equal

// It begins with a word, so that one that's cut short can't pass for a bare revision.
pub Stamp is Shown {
  fn text(self) -> Text {
    if @run is some(run) { "revision {@revision} of {run}" } else { "{@revision}" }
  }
}

// Reads a stamp's text, or a bare revision. Returns none for anything else.
pub fn Stamp.parse(text: Str) -> Stamp? {
  if text.to_int() is some(revision) { return Stamp { revision, run: none } }
  (revision, run) = (try text.strip_prefix("revision ")).cut_text(" of ")
  Stamp { revision: try revision.to_int(), run: try uuid.parse(try run) }
}

// True if a bank with these marks has been in the stamped state. A bare revision names no run, so
// it rules nothing out here.
internal fn Stamp.is_among(self, marks: [Mark]) -> Bool {
  run = @run else return true
  marks.any(mark => mark.run == run and mark.revision >= @revision)
}

pub type History {
  pub readonly run: Uuid,
  // Oldest first. None is ever dropped, since the bank can't know which stamp was stored last.
  earlier: List<Mark>,
}

// Begins a run, which goes on from the last of these marks.
pub fn History.new(take earlier: List<Mark>) -> History uses Random {
  History { run: uuid.v4(Random.bytes(16)), earlier }
}

// The way to a bank that's now at this revision. A run that has changed nothing leaves no mark, so
// a restart alone changes neither the save nor the stamp.
pub fn History.marks(self, revision: Size) -> List<Mark> {
  if @earlier.last()?.revision == revision { return @earlier }
  @earlier + [Mark { run: @run, revision }]
}

pub fn History.stamp(self, revision: Size) -> Stamp {
  run = if @earlier.last() is some(mark) and mark.revision == revision { mark.run } else { @run }
  Stamp { revision, run }
}
