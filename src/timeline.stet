// The order of a film's frames, in every edition at once.
//
// A frame stays in the timeline when it's removed, and remembers when it came and went. So any
// earlier edition can be read back, and a position in it names the same frame for good.
part proofs/timeline

// The original is step 0, and each correction is the next step. An edition is named by the last
// step that it includes.
pub type Step = Size

// Consecutive frames that share a history, and whose pictures are numbered consecutively.
pub data Run {
  count: Int,
  added_at: Step,
  removed_at: Step? = none,
  decided_by: Step,    // the last step to remove these frames, or else to supply their pictures
  first_picture: Int,  // in the numbering of the delivery that supplied it
} where count >= 1

pub fn Run.is_in(self, edition: Step) -> Bool {
  @added_at <= edition and not (@removed_at is some(step) and step <= edition)
}

// Consecutive frames of one edition. Positions count from 0, whatever the frames' numbers are.
pub data Stretch { edition: Step, start: Int, count: Int } where start >= 0, count >= 0

// The claims speak of single frames, and say that keeping them in runs makes no difference.
pub spec data Frame { added_at: Int, removed_at: Int?, decided_by: Int, picture: Int }

pub spec fn is_seen(frame: Frame, edition: Int) -> Bool {
  match frame.removed_at {
    none => frame.added_at <= edition
    some(step) => frame.added_at <= edition < step
  }
}

pub spec fn count_seen(frames: [Frame], edition: Step) -> Int {
  frames.count(frame => is_seen(frame, edition))
}

pub spec fn edition_of(frames: [Frame], edition: Int) -> [Frame] {
  frames.filter(frame => is_seen(frame, edition))
}

pub spec fn first_frames(run: Run, count: Int) -> [Frame] {
  claim result.size == max(count, 0)
  claim every i, frame in result {
    frame.added_at == run.added_at
      and frame.removed_at == run.removed_at
      and frame.decided_by == run.decided_by
      and frame.picture == run.first_picture + i
  }

  if count <= 0 { return [] }
  picture = run.first_picture + count - 1
  first_frames(run, count - 1) + [
    Frame {
      added_at: run.added_at,
      removed_at: run.removed_at,
      decided_by: run.decided_by,
      picture,
    },
  ]
}

pub spec fn frames_in(runs: [Run]) -> [Frame] {
  last = runs.last() else return []
  frames_in(runs[..runs.size - 1]) + first_frames(last, last.count)
}

// The frames that a step adds.
pub spec fn new_frames(step: Int, first_picture: Int, count: Int) -> [Frame] {
  claim result.size == max(count, 0)
  claim every i, frame in result {
    frame
      == Frame { added_at: step, removed_at: none, decided_by: step, picture: first_picture + i }
  }

  if count <= 0 { return [] }
  new_frames(step, first_picture, count - 1) + [
    Frame {
      added_at: step,
      removed_at: none,
      decided_by: step,
      picture: first_picture + count - 1,
    },
  ]
}

// The last place that has `position` frames of the edition before it.
pub spec fn place_of(frames: [Frame], edition: Step, position: Int) -> Int {
  claim 0 <= result <= frames.size
  claim if 0 <= position <= count_seen(frames, edition) {
    count_seen(frames[..result], edition) == position
      and (result == frames.size or is_seen(frames[result], edition))
  }

  if frames.size == 0 or count_seen(frames, edition) <= position { return frames.size }
  place_of(frames[..frames.size - 1], edition, position)
}

pub spec fn with_inserted(
  frames: [Frame],
  edition: Step,
  position: Int,
  added: [Frame],
) -> [Frame] {
  at = place_of(frames, edition, position)
  frames[..at] + added + frames[at..]
}

// Two insertions at one place are both kept, in the order they came.
pub proof fn insertions_keep_their_order(
  frames: [Frame],
  edition: Step,
  position: Int,
  first: [Frame],
  second: [Frame],
) {
  require 0 <= position <= count_seen(frames, edition), count_seen(first, edition) == 0
  claim with_inserted(with_inserted(frames, edition, position, first), edition, position, second)
    == with_inserted(frames, edition, position, first + second)

  at = place_of(frames, edition, position)
  only_one_place(
    with_inserted(frames, edition, position, first),
    edition,
    position,
    at + first.size,
  )
}

pub type Action = replace(first_picture: Int) | remove

// What a step does to the frame that's `offset` frames into its stretch.
pub spec fn acted_on(frame: Frame, offset: Int, action: Action, step: Int) -> Frame {
  match action {
    :replace(_) if frame.removed_at is not none => frame
    :replace(first_picture) => Frame { ..frame, decided_by: step, picture: first_picture + offset }
    :remove => Frame { ..frame, removed_at: frame.removed_at else step, decided_by: step }
  }
}

// Acts on the frames that are in the stretch when only its edition's frames are counted.
pub spec fn corrected(frames: [Frame], stretch: Stretch, action: Action, step: Int) -> [Frame] {
  claim result.size == frames.size
  claim every i, frame in result {
    frame.added_at == frames[i].added_at
      and (frame.removed_at == frames[i].removed_at or frame.removed_at == step)
  }

  last = frames.last() else return []
  earlier = frames[..frames.size - 1]
  offset = count_seen(earlier, stretch.edition) - stretch.start
  is_named = is_seen(last, stretch.edition) and 0 <= offset < stretch.count
  corrected(earlier, stretch, action, step)
    + [if is_named { acted_on(last, offset, action, step) } else { last }]
}

// An edition that has gone out never changes: each frame is in it, or not, as it always was.
pub spec fn keeps_edition(before: [Frame], after: [Frame], edition: Step) -> Bool {
  after.size == before.size
    and every i in 0..before.size { is_seen(after[i], edition) == is_seen(before[i], edition) }
}

pub type Timeline {
  pub readonly runs: List<Run>,
  pub readonly latest: Step = 0,
  pub readonly original_count: Int,
  pub readonly inserted: Int = 0,
  pub readonly removed: Int = 0,
}
  claim length_of(@runs, @latest) == @original_count + @inserted - @removed
  claim is_within(@runs, @latest)

pub fn Timeline.new(first_picture: Int, count: Int) -> Timeline {
  require count >= 1
  claim result.original_count == count and result.inserted == 0 and result.removed == 0
  claim result.latest == 0 and frames_in(result.runs) == new_frames(0, first_picture, count)

  Timeline {
    runs: [Run { count, added_at: 0, decided_by: 0, first_picture }],
    original_count: count,
  }
}

pub fn Timeline.length(self, edition: Step) -> Int {
  claim result == count_seen(frames_in(@runs), edition)
  claim if edition == @latest { result == @original_count + @inserted - @removed }

  proof length_counts_frames(@runs, edition)
  @runs.sum(run => if run.is_in(edition) { run.count } else { 0 })
}

// Returns the frames of the latest edition, in order.
pub fn Timeline.reel(self) -> List<Run> {
  claim result.sum(run => run.count) == @original_count + @inserted - @removed
  claim frames_in(result) == edition_of(frames_in(@runs), @latest)

  proof filtering(@runs, @latest)
  @runs.filter(run => run.is_in(@latest))
}

// Returns the runs from one position to another, with those of other editions that lie among them.
// A position may be one past either end of the edition, to take in all that lies out there.
pub fn Timeline.runs_across(self, edition: Step, first: Int, last: Int) -> [Run] {
  require -1 <= first <= last

  from = if first < 0 { 0 } else { locate(@runs, 0, edition, first).0 }
  (to, _) = locate(@runs, 0, edition, last)
  @runs[from..min(to + 1, @runs.size)]
}

// Replaces or removes the stretch. Frames that have since been removed stay removed, and aren't
// counted again.
pub fn Timeline.correct(edit self, stretch: Stretch, action: Action) {
  claim frames_in(@runs) == corrected(frames_in(old @runs), stretch, action, @latest)
  claim @latest == old @latest + 1
    and @original_count == old @original_count
    and @inserted == old @inserted
  claim if action is :replace(_) { @removed == old @removed }
  claim every edition: Step {
    if edition < @latest {
      keeps_edition(frames_in(old @runs), frames_in(@runs), edition)
    }
  } by {
    editions_are_kept(frames_in(old @runs), stretch, action, @latest)
  }

  from = split(edit @runs, 0, stretch.edition, stretch.start)
  to = split(edit @runs, from, stretch.edition, stretch.count)
  @latest += 1
  proof same_length_later(@runs, old @latest, @latest)
  @removed += correct_runs(edit @runs, from, to, stretch, action, @latest)
}

// Adds frames just before the one at `position`, or at the very end. So they follow any that
// earlier steps have put in the same place.
pub fn Timeline.insert(edit self, edition: Step, position: Int, first_picture: Int, count: Int) {
  require position >= 0, count >= 1
  spec before = frames_in(old @runs)
  claim position <= count_seen(before, edition)
  claim frames_in(@runs)
    == with_inserted(before, edition, position, new_frames(@latest, first_picture, count))
  claim @latest == old @latest + 1
    and @original_count == old @original_count
    and @removed == old @removed
  claim @inserted == old @inserted + count
  claim every edition_sent: Step {
    if edition_sent < @latest {
      length_of(@runs, edition_sent) == length_of(old @runs, edition_sent)
        and edition_of(frames_in(@runs), edition_sent) == edition_of(before, edition_sent)
    }
  }

  index = split(edit @runs, 0, edition, position)
  @latest += 1
  proof same_length_later(@runs, old @latest, @latest)
  run = Run { count, added_at: @latest, decided_by: @latest, first_picture }
  proof inserting(@runs, index, run, edition)
  @runs.insert(index, run)
  @inserted += count
}

// Acts on runs[from..to], which begin and end with the stretch. Returns how many frames it removed.
fn correct_runs(
  edit runs: List<Run>,
  from: Size,
  to: Size,
  stretch: Stretch,
  action: Action,
  step: Step,
) -> Int {
  proved require from <= to <= runs.size and is_within(runs, step)
  proved require length_of(runs[..from], stretch.edition) == stretch.start
  proved require length_of(runs[from..to], stretch.edition) == stretch.count
  claim frames_in(runs) == corrected(frames_in(old runs), stretch, action, step)
  claim length_of(runs, step) == length_of(old runs, step) - result and is_within(runs, step)
  claim if action is :replace(_) { result == 0 }

  spec before = runs
  proof untouched_before(before[..from], stretch, action, step)
  var offset = 0, removed = 0
  for index in from..to {
    invariant offset == length_of(before[from..index], stretch.edition)
    invariant frames_in(runs[..index])
      == corrected(frames_in(before[..index]), stretch, action, step)

    run = runs[index]
    spec done = runs[..index]
    if run.is_in(stretch.edition) {
      match action {
        :replace(first_picture) => if run.removed_at is none {
          runs[index] = Run { ..run, decided_by: step, first_picture: first_picture + offset }
        }
        :remove => {
          if run.removed_at is none { removed += run.count }
          runs[index] = Run { ..run, removed_at: run.removed_at else step, decided_by: step }
        }
      }

      offset += run.count
    }

    proof one_more_run(before, from, index, to, runs[index], stretch, action, step)
    proof frames_join(done, [runs[index]])
  }

  proof untouched_after(before, runs, from, to, stretch, action, step)
  removed
}

// Counts `position` frames of an edition from runs[from], and returns the index of the run that
// holds the next one, and how far into the run it is. If there's no next one, that's runs.size.
fn locate(runs: [Run], from: Size, edition: Step, position: Int) -> (Size, Int) {
  require from <= runs.size, position >= 0
  claim from <= result.0 <= runs.size and result.1 >= 0
  claim length_of(runs[from..result.0], edition) + result.1 == position
  claim if result.0 == runs.size {
    result.1 == 0
  } else {
    runs[result.0].is_in(edition) and result.1 < runs[result.0].count
  }

  var offset = position
  for index in from..runs.size {
    run = runs[index]
    if run.is_in(edition) {
      if offset < run.count { return (index, offset) }
      offset -= run.count
    }
  }

  if offset > 0 { panic("the position is past the end of the edition") }
  (runs.size, 0)
}

// Makes a run begin at the frame that `locate` finds, and returns its index.
fn split(edit runs: List<Run>, from: Size, edition: Step, position: Int) -> Size {
  require from <= runs.size, position >= 0
  claim from <= result <= runs.size and runs[..from] == (old runs)[..from]
  claim length_of(runs[from..result], edition) == position
  claim result == runs.size or runs[result].is_in(edition)
  claim frames_in(runs) == frames_in(old runs)
  claim every step: Step { length_of(runs, step) == length_of(old runs, step) }
  claim every step: Step {
    if is_within(old runs, step) { is_within(runs, step) }
  }

  (index, offset) = locate(runs, from, edition, position)
  if offset == 0 { return index }

  run = runs[index]
  rest = Run { ..run, count: run.count - offset, first_picture: run.first_picture + offset }
  runs[index] = Run { ..run, count: offset }
  runs.insert(index + 1, rest)
  proof splitting(old runs, runs, index)
  index + 1
}
