// The order of a film's frames, in every edition at once.
//
// A frame stays in the timeline when it's removed, and remembers when it came and went. So any
// earlier edition can be read back, and a position in it names the same frame for good.

// The original is step 0, and each correction is the next step. An edition is named by the last
// step that it includes.
pub type Step = Size

// Consecutive frames that share a history, and whose pictures are numbered consecutively.
pub data Run {
  count: Int,
  added_at: Step,
  removed_at: Step? = none,
  decided_by: Step,    // the last step to remove these frames, or else to supply their pictures
  first_picture: Int,  // in the numbering of the delivery that supplied it
} where count >= 1

pub fn Run.is_in(self, edition: Step) -> Bool {
  @added_at <= edition and not (@removed_at is some(step) and step <= edition)
}

// Consecutive frames of one edition. Positions count from 0, whatever the frames' numbers are.
pub data Stretch { edition: Step, start: Int, count: Int } where start >= 0, count >= 0

pub type Timeline {
  pub readonly runs: List<Run>,
  pub readonly latest: Step = 0,
  pub readonly original_count: Int,
  pub readonly inserted: Int = 0,
  pub readonly removed: Int = 0,
}

pub fn Timeline.new(first_picture: Int, count: Int) -> Timeline {
  require count >= 1

  Timeline {
    runs: [Run { count, added_at: 0, decided_by: 0, first_picture }],
    original_count: count,
  }
}

pub fn Timeline.length(self, edition: Step) -> Int {
  @runs.sum(run => if run.is_in(edition) { run.count } else { 0 })
}

// Returns the frames of the latest edition, in order.
pub fn Timeline.reel(self) -> List<Run> { @runs.filter(run => run.is_in(@latest)) }

// Returns the runs from one position to another, with those of other editions that lie among them.
// A position may be one past either end of the edition, to take in all that lies out there.
pub fn Timeline.runs_across(self, edition: Step, first: Int, last: Int) -> [Run] {
  require -1 <= first <= last

  from = if first < 0 { 0 } else { locate(@runs, edition, first).0 }
  (to, _) = locate(@runs, edition, last)
  @runs[from..min(to + 1, @runs.size)]
}

// Gives the stretch new pictures. Frames that have since been removed stay removed.
pub fn Timeline.replace(edit self, stretch: Stretch, first_picture: Int) {
  (from, to) = isolate(edit @runs, stretch)
  @latest += 1

  var picture = first_picture
  for index in from..to {
    run = @runs[index]
    if run.is_in(stretch.edition) {
      if run.removed_at is none {
        @runs[index] = Run { ..run, decided_by: @latest, first_picture: picture }
      }

      picture += run.count
    }
  }
}

// Removes the stretch. A frame that has already been removed isn't counted again.
pub fn Timeline.remove(edit self, stretch: Stretch) {
  (from, to) = isolate(edit @runs, stretch)
  @latest += 1

  for index in from..to {
    run = @runs[index]
    if run.is_in(stretch.edition) {
      if run.removed_at is none { @removed += run.count }
      @runs[index] = Run { ..run, removed_at: run.removed_at else @latest, decided_by: @latest }
    }
  }
}

// Adds frames just before the one at `position`, or at the very end. So they follow any that
// earlier steps have put in the same place.
pub fn Timeline.insert(edit self, edition: Step, position: Int, first_picture: Int, count: Int) {
  require position >= 0, count >= 1

  index = split(edit @runs, edition, position)
  @latest += 1
  @runs.insert(index, Run { count, added_at: @latest, decided_by: @latest, first_picture })
  @inserted += count
}

// Returns the index of the run that holds an edition's frame, and how far into the run it is. The
// position after the last frame gives the index after the last run.
fn locate(runs: [Run], edition: Step, position: Int) -> (Size, Int) {
  var offset = position
  for index, run in runs {
    if run.is_in(edition) {
      if offset < run.count { return (index, offset) }
      offset -= run.count
    }
  }

  if offset > 0 { panic("the position is past the end of the edition") }
  (runs.size, 0)
}

// Makes a run begin at this position, and returns its index.
fn split(edit runs: List<Run>, edition: Step, position: Int) -> Size {
  require position >= 0

  (index, offset) = locate(runs, edition, position)
  if offset == 0 { return index }

  run = runs[index]
  rest = Run { ..run, count: run.count - offset, first_picture: run.first_picture + offset }
  runs[index] = Run { ..run, count: offset }
  runs.insert(index + 1, rest)
  index + 1
}

// Splits the runs at both ends of the stretch, and returns the range of those between. Some of
// them may not be in the stretch's edition.
fn isolate(edit runs: List<Run>, stretch: Stretch) -> (Size, Size) {
  from = split(edit runs, stretch.edition, stretch.start)
  to = split(edit runs, stretch.edition, stretch.start + stretch.count)
  (from, to)
}
