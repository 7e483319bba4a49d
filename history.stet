// Tells a bank's own later saves from all others.
//
// A revision can't do that alone, since another bank reaches the same numbers, and so does a bank
// that's restarted from the save before its last. So each run of a bank, from `new` or `restore`
// on, has a random id. A run never goes back, so an id and a revision name one state.
//
// A bank has *reached* a stamp if it has been in the state that the stamp names, in this run or in
// one that led to it. A save lists those runs as marks, and is only accepted with such a stamp.

import uuid { Uuid }

// A run, and the highest revision that it reached on the way to this bank.
pub data Mark { run: Uuid, revision: Size }

// Names one state of one bank. Store it as its text, and read that back with `Stamp.parse`.
pub type Stamp {
  pub readonly revision: Int,
  // It's none for a bare revision, which is what callers stored before there were stamps.
  run: Uuid?,
}

pub Stamp is Equal

// It begins with a word, so that one that's cut short can't pass for a bare revision.
pub Stamp is Shown {
  fn text(self) -> Text {
    if @run is some(run) { "revision {@revision} of {run}" } else { "{@revision}" }
  }
}

// Reads a stamp's text, or a bare revision. Returns none for anything else.
pub fn Stamp.parse(text: Str) -> Stamp? {
  if text.to_int() is some(revision) { return Stamp { revision, run: none } }
  (revision, run) = (try text.strip_prefix("revision ")).cut_text(" of ")
  Stamp { revision: try revision.to_int(), run: try uuid.parse(try run) }
}

// True if a save with these marks has reached the stamp.
internal fn Stamp.is_reached_by(self, marks: [Mark]) -> Bool {
  claim result == marks_have_reached(marks, self)

  run = @run else return true
  marks.any(mark => mark.run == run and mark.revision >= @revision)
}

pub type History {
  pub readonly run: Uuid,
  // Oldest first. None is ever dropped, since the bank can't know which stamp was stored last.
  earlier: List<Mark>,
}

// Begins a run, which goes on from the last of these marks.
pub fn History.new(take earlier: List<Mark>) -> History uses Random {
  claim result.earlier == old earlier
  claim last Random.bytes returned drawn and drawn.size == 16 and result.run == uuid.v4(drawn)

  History { run: uuid.v4(Random.bytes(16)), earlier }
}

// The marks to save with a bank that's now at this revision.
pub fn History.marks(self, revision: Size) -> List<Mark> {
  claim every stamp: Stamp {
    marks_have_reached(result, stamp) == @has_reached(stamp, revision)
  }

  if @inherited_mark(revision) is not none { return @earlier }
  @earlier + [Mark { run: @run, revision }]
}

// The stamp of a bank that's now at this revision. It names the last of its `marks`.
pub fn History.stamp(self, revision: Size) -> Stamp {
  claim result.revision == revision and result.run is not none
  claim @has_reached(result, revision)

  // Once the run has changed anything, no earlier run's other saves can meet the stamp.
  claim if not @earlier.any(mark => mark.revision == revision) { result.run == @run }

  Stamp { revision, run: @inherited_mark(revision)?.run else @run }
}

// Returns the mark that this run was restored at, if it has changed nothing since. Such a run
// leaves no mark of its own, so a restart alone changes neither the save nor the stamp.
fn History.inherited_mark(self, revision: Size) -> Mark? {
  mark = try @earlier.last()
  if mark.revision == revision { mark } else { none }
}

// One of the marks is the stamp's run, at its revision or later. A bare revision names no run, so
// any marks have reached it, and only `restore`'s test of the revision can refuse it.
internal spec fn marks_have_reached(marks: [Mark], stamp: Stamp) -> Bool {
  if stamp.run is some(run) {
    any mark in marks { mark.run == run and mark.revision >= stamp.revision }
  }
}

// A bank at this revision has reached the stamp in an earlier run, or in this one if it leaves a
// mark. That's spelled out again, so that a slip in `inherited_mark` would fail the proofs.
pub spec fn History.has_reached(self, stamp: Stamp, revision: Size) -> Bool {
  marks_have_reached(@earlier, stamp)
    or (stamp.run == @run and stamp.revision <= revision and @earlier.last()?.revision != revision)
}

// The run started at this revision or a lower one. So once the revision rises, it never comes to
// that of the last earlier mark, where the run would seem to have changed nothing.
pub spec fn History.starts_at_or_below(self, revision: Size) -> Bool {
  if @earlier.last() is some(mark) { mark.revision <= revision }
}
