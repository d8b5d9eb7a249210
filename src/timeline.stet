// The order of a film's frames, in every edition at once.
//
// A frame stays in the timeline when it's removed, and remembers when it came and went. So any
// earlier edition can be read back, and a position in it names the same frame for good.
//
// Pictures have no bearing on any edition, so they're settled last, when it's known which stand.
part proofs/timeline

import ./absences { Absence, Absences, is_absent }
import ./fixes { Side }

// The original is step 0, and each correction or withdrawal is the next step. An edition is named
// by the last step that it includes.
pub type Step = Size

// Consecutive frames that share a history, and whose pictures are numbered consecutively. Each
// correction scans and shifts the runs, so their size sets the speed: hence the u32s and the
// Frozen.
pub data Run {
  count: Int,
  first_serial: Int = 0,  // among the frames that were added with them, whatever their pictures
  first_picture: Int,     // in the numbering of the delivery that supplied it
  absences: Frozen<Absences>? = none,
  added_at: u32,
  removed_at: u32? = none,  // since when they've been out of the reel
  holds: i32 = 0,  // how many steps are keeping them out
  decided_by: u32,  // the last step to remove these frames, or else to supply their pictures
} where count >= 1

pub fn Run.is_in(self, edition: Step) -> Bool {
  @added_at <= edition
    and not (@removed_at is some(step) and step <= edition)
    and not (@absences is some(past) and past.cover(edition))
}

// Consecutive frames of one edition. Positions count from 0, whatever the frames' numbers are.
pub data Stretch { edition: Step, start: Int, count: Int } where start >= 0, count >= 0

// What an insertion was made beside: the side, and then the frame's `added_at` and serial, which
// name it for good. It's a tuple so that the claims can make one of a Frame.
pub type Anchor = (Side, Int, Int)

// The claims speak of single frames, and say that keeping them in runs makes no difference.
pub spec data Frame {
  added_at: Int,
  serial: Int,
  removed_at: Step? = none,
  holds: Int = 0,
  absences: List<Absence> = [],
  decided_by: Int,
  picture: Int,
}

pub spec fn is_seen(frame: Frame, edition: Int) -> Bool {
  not is_absent(frame.absences, edition) and match frame.removed_at {
    none => frame.added_at <= edition
    some(step) => frame.added_at <= edition < step
  }
}

pub spec fn count_seen(frames: [Frame], edition: Step) -> Int {
  frames.count(frame => is_seen(frame, edition))
}

pub spec fn edition_of(frames: [Frame], edition: Int) -> [Frame] {
  frames.filter(frame => is_seen(frame, edition))
}

pub spec fn frame_of(run: Run, offset: Int) -> Frame {
  Frame {
    added_at: run.added_at,
    serial: run.first_serial + offset,
    removed_at: run.removed_at,
    holds: run.holds,
    absences: if run.absences is some(past) { past.list } else { [] },
    decided_by: run.decided_by,
    picture: run.first_picture + offset,
  }
}

pub spec fn first_frames(run: Run, count: Int) -> [Frame] {
  claim result.size == max(count, 0)
  claim every i, frame in result { frame == frame_of(run, i) }

  if count <= 0 { return [] }
  first_frames(run, count - 1) + [frame_of(run, count - 1)]
}

pub spec fn frames_in(runs: [Run]) -> [Frame] {
  last = runs.last() else return []
  frames_in(runs[..runs.size - 1]) + first_frames(last, last.count)
}

// The frames that a step adds.
pub spec fn new_frames(step: Int, first_picture: Int, count: Int) -> [Frame] {
  claim result.size == max(count, 0)
  claim every i, frame in result {
    frame == Frame { added_at: step, serial: i, decided_by: step, picture: first_picture + i }
  }

  if count <= 0 { return [] }
  new_frames(step, first_picture, count - 1) + [
    Frame {
      added_at: step,
      serial: count - 1,
      decided_by: step,
      picture: first_picture + count - 1,
    },
  ]
}

// The last place that has `position` frames of the edition before it.
pub spec fn place_of(frames: [Frame], edition: Step, position: Int) -> Int {
  claim 0 <= result <= frames.size
  claim if 0 <= position <= count_seen(frames, edition) {
    count_seen(frames[..result], edition) == position
      and (result == frames.size or is_seen(frames[result], edition))
  }

  if frames.size == 0 or count_seen(frames, edition) <= position { return frames.size }
  place_of(frames[..frames.size - 1], edition, position)
}

// An insertion at `position` names the edition's frame that's there, or else the previous one.
pub spec fn anchor_at(frames: [Frame], edition: Step, position: Int, side: Side) -> Anchor? {
  named = if side == :before { position } else { position - 1 }
  frame = try frames.get(place_of(frames, edition, named))
  (side, frame.added_at, frame.serial)
}

// Where an insertion that the edition hadn't seen is attached to the frames that it knew. One that
// was made beside another unseen insertion counts as part of that, to any depth.
pub spec fn hangs_on(anchors: [Anchor?], step: Int, edition: Int) -> Anchor? {
  decreases step - edition

  if step <= edition { return none }
  (side, parent, serial) = try (try anchors.get(step))
  if edition < parent < step { hangs_on(anchors, parent, edition) } else { (side, parent, serial) }
}

// The place behind the last of these frames that's in the edition or hangs on the anchor.
pub spec fn place_behind(
  frames: [Frame],
  anchors: [Anchor?],
  edition: Step,
  anchor: Anchor,
) -> Int {
  claim 0 <= result <= frames.size
  claim count_seen(frames[..result], edition) == count_seen(frames, edition)
  claim result == 0
    or is_seen(frames[result - 1], edition)
    or hangs_on(anchors, frames[result - 1].added_at, edition) == anchor
  claim every i in result..frames.size {
    not is_seen(frames[i], edition) and hangs_on(anchors, frames[i].added_at, edition) != anchor
  }

  last = frames.last() else return 0
  if is_seen(last, edition) or hangs_on(anchors, last.added_at, edition) == anchor {
    return frames.size
  }

  place_behind(frames[..frames.size - 1], anchors, edition, anchor)
}

// Before a frame is directly ahead of it. After a frame is behind it, and behind whatever unseen
// insertions were made after it too, short of the edition's next frame.
pub spec fn insertion_place(
  frames: [Frame],
  anchors: [Anchor?],
  edition: Step,
  position: Int,
  side: Side,
) -> Int {
  claim 0 <= result <= frames.size
  claim if 0 <= position <= count_seen(frames, edition) {
    count_seen(frames[..result], edition) == position
  }

  next = place_of(frames, edition, position)
  if side == :after and anchor_at(frames, edition, position, side) is some(anchor) {
    place_behind(frames[..next], anchors, edition, anchor)
  } else {
    next
  }
}

pub spec fn with_inserted(
  frames: [Frame],
  anchors: [Anchor?],
  edition: Step,
  position: Int,
  side: Side,
  added: [Frame],
) -> [Frame] {
  at = insertion_place(frames, anchors, edition, position, side)
  frames[..at] + added + frames[at..]
}

// Two insertions for one edition, on the same side of a frame, are kept in the order they came.
pub proof fn insertions_keep_their_order(
  frames: [Frame],
  anchors: [Anchor?],
  edition: Step,
  position: Int,
  side: Side,
  first: [Frame],
  second: [Frame],
) {
  require (if side == :before { 0 } else { 1 }) <= position <= count_seen(frames, edition)
  require edition < anchors.size,
    first.size > 0,
    every frame in first { frame.added_at == anchors.size }
  require every frame in frames { frame.added_at < anchors.size }

  spec once = with_inserted(frames, anchors, edition, position, side, first)
  spec anchor = anchor_at(frames, edition, position, side)
  claim with_inserted(once, anchors + [anchor], edition, position, side, second)
    == with_inserted(frames, anchors, edition, position, side, first + second)

  at = insertion_place(frames, anchors, edition, position, side)
  next = place_of(frames, edition, position)
  prove count_seen(first, edition) == 0
  only_one_place(once, edition, position, next + first.size)
  if side == :after {
    named = place_of(frames, edition, position - 1)
    prove named < next
    prove named < at
    only_one_place(once, edition, position - 1, named)
    prove anchor_at(once, edition, position, side) == anchor
    prove hangs_on(anchors + [anchor], anchors.size, edition) == anchor
    prove every frame in frames {
      hangs_on(anchors + [anchor], frame.added_at, edition)
        == hangs_on(anchors, frame.added_at, edition)
    } by {
      hangs_as_before(anchors, anchor, frame.added_at, edition)
    }

    prove once[at + first.size - 1].added_at == anchors.size
  }

  prove insertion_place(once, anchors + [anchor], edition, position, side) == at + first.size
}

pub type Action =
  // These two change the latest edition. A frame is out of it until it has been restored as often
  // as it was removed.
  | remove
  | restore  // undoes one removal, and forgets who else had removed the frames
  // These two settle who has the last word, and change no edition.
  | replace(step: Step, first_picture: Int)  // gives new pictures to those still in the reel
  | credit_removal(step: Step)  // gives the last word to a removal that's already made

// What's done to the frame that's `offset` frames into the stretch, when `step` is the latest.
pub spec fn acted_on(frame: Frame, offset: Int, action: Action, step: Step) -> Frame {
  match action {
    :remove => Frame {
      ..frame,
      holds: frame.holds + 1,
      removed_at: frame.removed_at else step,
      decided_by: step,
    }
    :restore => if frame.holds == 1 and frame.removed_at is some(from) {
      past = frame.absences + [Absence { from, until: step }]
      Frame { ..frame, holds: 0, removed_at: none, absences: past, decided_by: frame.added_at }
    } else {
      Frame { ..frame, holds: frame.holds - 1, decided_by: frame.added_at }
    }
    :replace(_, _) if frame.removed_at is not none => frame
    :replace(decided_by, first) => Frame { ..frame, decided_by, picture: first + offset }
    :credit_removal(decided_by) => Frame { ..frame, decided_by }
  }
}

pub spec fn is_in_stretch(stretch: Stretch, frames: [Frame], at: Int) -> Bool {
  0 <= at < frames.size
    and is_seen(frames[at], stretch.edition)
    and 0 <= count_seen(frames[..at], stretch.edition) - stretch.start < stretch.count
}

// Acts on the frames that are in the stretch when only its edition's frames are counted.
pub spec fn corrected(frames: [Frame], stretch: Stretch, action: Action, step: Step) -> [Frame] {
  claim result.size == frames.size
  claim every i, frame in result {
    frame.added_at == frames[i].added_at and frame.serial == frames[i].serial
  }

  last = frames.last() else return []
  earlier = frames[..frames.size - 1]
  offset = count_seen(earlier, stretch.edition) - stretch.start
  is_named = is_seen(last, stretch.edition) and 0 <= offset < stretch.count
  corrected(earlier, stretch, action, step)
    + [if is_named { acted_on(last, offset, action, step) } else { last }]
}

// Removes the frames that an insertion added, wherever they are.
pub spec fn taken_out(frames: [Frame], insertion: Int, step: Step) -> [Frame] {
  frames.map(frame => if frame.added_at == insertion {
    acted_on(frame, 0, :remove, step)
  } else {
    frame
  })
}

// The step that withdrew an insertion has the last word on its frames.
pub spec fn credited(frames: [Frame], withdrawn_by: [Step?]) -> [Frame] {
  frames.map(frame => if withdrawn_by.get(frame.added_at) is some(some(decided_by)) {
    Frame { ..frame, decided_by }
  } else {
    frame
  })
}

// An edition that has gone out never changes: each frame is in it, or not, as it always was.
pub spec fn keeps_edition(before: [Frame], after: [Frame], edition: Step) -> Bool {
  after.size == before.size
    and every i in 0..before.size { is_seen(after[i], edition) == is_seen(before[i], edition) }
}

pub type Timeline {
  pub readonly runs: List<Run>,
  pub readonly anchors: List<Anchor?> = [none],  // by step, and none unless it inserted
  pub readonly latest: Step = 0,
}
  claim is_within(@runs, @latest)
  claim @anchors.size == @latest + 1 and point_back(@anchors)

pub fn Timeline.new(first_picture: Int, count: Int) -> Timeline {
  require count >= 1
  claim result.latest == 0 and frames_in(result.runs) == new_frames(0, first_picture, count)
  claim result.anchors == [none]

  Timeline { runs: [Run { count, added_at: 0, decided_by: 0, first_picture }] }
}

pub fn Timeline.length(self, edition: Step) -> Int {
  claim result == count_seen(frames_in(@runs), edition)

  proof length_counts_frames(@runs, edition)
  @runs.sum(run => if run.is_in(edition) { run.count } else { 0 })
}

// Returns the frames of the latest edition, in order.
pub fn Timeline.reel(self) -> List<Run> {
  claim frames_in(result) == edition_of(frames_in(@runs), @latest)

  proof filtering(@runs, @latest)
  @runs.filter(run => run.is_in(@latest))
}

// Returns the bounds of the runs from one position to another. Those of other editions lie among
// them. A position may be one past either end of the edition, to take in all that lies out there.
pub fn Timeline.runs_across(self, edition: Step, first: Int, last: Int) -> (Size, Size) {
  require -1 <= first <= last

  from = if first < 0 { 0 } else { locate(@runs, 0, edition, first).0 }
  (to, _) = locate(@runs, 0, edition, last)
  (from, min(to + 1, @runs.size))
}

// Returns the indexes of the runs that have the stretch's frames, in order.
pub fn Timeline.runs_named(self, stretch: Stretch) -> List<Size> {
  (from, to) = @runs_across(stretch.edition, stretch.start, stretch.start + stretch.count - 1)
  indexes_where(@runs, from, to, run => run.is_in(stretch.edition))
}

// Returns the indexes of the runs that have an insertion's frames, in order.
pub fn Timeline.runs_added(self, insertion: Step) -> List<Size> {
  indexes_where(@runs, 0, @runs.size, run => run.added_at == insertion)
}

fn indexes_where(runs: [Run], from: Size, to: Size, is_wanted: fn(Run) -> Bool) -> List<Size> {
  var found = List<Size>()
  for index in from..to {
    if is_wanted(runs[index]) { found.push(index) }
  }

  found
}

// Every step begins with this. What `insert`, `correct` and `take_out` then do is part of it.
pub fn Timeline.begin_step(edit self) {
  claim self == Timeline { ..old self, anchors: old @anchors + [none], latest: old @latest + 1 }

  @latest += 1
  @anchors.push(none)
}

// Acts on the stretch's frames, as each case of Action describes.
pub fn Timeline.correct(edit self, stretch: Stretch, action: Action) {
  claim frames_in(@runs) == corrected(frames_in(old @runs), stretch, action, @latest)
  claim self == Timeline { ..old self, runs: @runs }
  claim every edition: Step {
    if edition < @latest {
      keeps_edition(frames_in(old @runs), frames_in(@runs), edition)
    }
  } by {
    editions_are_kept(frames_in(old @runs), stretch, action, @latest)
  }

  from = split(edit @runs, 0, stretch.edition, stretch.start)
  to = split(edit @runs, from, stretch.edition, stretch.count)
  correct_runs(edit @runs, from, to, stretch, action, @latest)
}

// Removes an insertion's frames, and leaves whatever was inserted among them.
pub fn Timeline.take_out(edit self, insertion: Step) {
  claim frames_in(@runs) == taken_out(frames_in(old @runs), insertion, @latest)
  claim self == Timeline { ..old self, runs: @runs }

  for edit run in @runs {
    if run.added_at == insertion { run.undergo(:remove, 0, @latest) }
  }

  proof taking_out(old @runs, @runs, insertion, @latest)
}

pub fn Timeline.credit_withdrawals(edit self, withdrawn_by: [Step?]) {
  claim frames_in(@runs) == credited(frames_in(old @runs), withdrawn_by)
  claim self == Timeline { ..old self, runs: @runs }

  for edit run in @runs {
    if withdrawn_by[run.added_at] is some(withdrawal) { run.decided_by = u32(withdrawal) }
  }
}

// Adds frames that have `position` of the edition's frames ahead of them. Frames of other editions
// may lie there too, and `side` says which of its two neighbors the insertion stays beside.
pub fn Timeline.insert(
  edit self,
  edition: Step,
  position: Int,
  side: Side,
  first_picture: Int,
  count: Int,
) {
  require position >= 0, count >= 1

  // A step has one anchor, so it inserts only once.
  proved require @latest >= 1 and every run in @runs { run.added_at < @latest }

  spec before = frames_in(old @runs)
  spec earlier = (old @anchors)[..old @latest]
  claim position <= count_seen(before, edition)
  claim frames_in(@runs) == with_inserted(
    before,
    earlier,
    edition,
    position,
    side,
    new_frames(@latest, first_picture, count),
  )
  claim @anchors == earlier + [anchor_at(before, edition, position, side)]
  claim @latest == old @latest
  claim every edition_sent: Step {
    if edition_sent < @latest {
      length_of(@runs, edition_sent) == length_of(old @runs, edition_sent)
        and edition_of(frames_in(@runs), edition_sent) == edition_of(before, edition_sent)
    }
  }

  next = split(edit @runs, 0, edition, position)
  (index, anchor) = find_place(@runs, @anchors[..@latest], next, edition, side)
  @anchors[@latest] = anchor
  run = Run { count, added_at: u32(@latest), decided_by: u32(@latest), first_picture }
  proof inserting(@runs, index, run)
  @runs.insert(index, run)
}

// Returns the index and the anchor for an insertion, given the run that begins with the next frame
// of its edition.
fn find_place(
  runs: [Run],
  anchors: [Anchor?],
  next: Size,
  edition: Step,
  side: Side,
) -> (Size, Anchor?) {
  proved require next == runs.size or (next < runs.size and runs[next].is_in(edition))
  proved require point_back(anchors)
  spec frames = frames_in(runs)
  spec position = length_of(runs[..next], edition)
  claim result.0 <= next and position <= count_seen(frames, edition)
  claim frames_in(runs[..result.0]).size
    == insertion_place(frames, anchors, edition, position, side)
  claim result.1 == anchor_at(frames, edition, position, side)
  claim if result.1 is some((_, parent, _)) {
    any run in runs { run.added_at == parent }
  }

  proof begins_at(runs, next, edition)
  if side == :before {
    run = runs.get(next) else return (next, none)
    return (next, (side, run.added_at, run.first_serial))
  }

  named = runs[..next].find_last_where(run => run.is_in(edition))
    else panic("there's no frame to insert after")
  anchor: Anchor = (side, runs[named].added_at, runs[named].first_serial + runs[named].count - 1)
  index = named + 1 + count_to_pass(runs[named + 1..next], anchors, edition, anchor)
  proof ends_at(runs, named, next, edition)
  proof passing(runs, anchors, index, next, edition, anchor)
  (index, anchor)
}

// Returns how many runs there are up to and including the last one that hangs on the anchor.
fn count_to_pass(runs: [Run], anchors: [Anchor?], edition: Step, anchor: Anchor) -> Size {
  proved require point_back(anchors) and anchor.1 <= edition
  claim result <= runs.size
  claim result == 0 or hangs_on(anchors, runs[result - 1].added_at, edition) == anchor
  claim every i in result..runs.size { hangs_on(anchors, runs[i].added_at, edition) != anchor }

  // No chain of insertions is followed twice, or deep nesting would make this quadratic.
  var followed = Set<Int>()
  for index, run in reverse runs {
    invariant every other in followed { hangs_on(anchors, other, edition) != anchor }

    spec root = hangs_on(anchors, run.added_at, edition)
    var step: Int = run.added_at
    while step > edition and anchors[step] is some(beside) {
      invariant hangs_on(anchors, step, edition) == root
      invariant root == anchor
        or every other in followed { hangs_on(anchors, other, edition) != anchor }
      invariant every other in followed {
        other >= step or hangs_on(anchors, other, edition) != anchor
      }

      if beside == anchor { return index + 1 }

      (_, parent, _) = beside
      if parent <= edition or not followed.add(parent) { break }
      step = parent
    }
  }

  0
}

// Acts on runs[from..to], which begin and end with the stretch.
fn correct_runs(
  edit runs: List<Run>,
  from: Size,
  to: Size,
  stretch: Stretch,
  action: Action,
  step: Step,
) {
  proved require from <= to <= runs.size and is_within(runs, step)
  proved require length_of(runs[..from], stretch.edition) == stretch.start
  proved require length_of(runs[from..to], stretch.edition) == stretch.count
  claim frames_in(runs) == corrected(frames_in(old runs), stretch, action, step)
  claim is_within(runs, step)

  spec before = runs
  proof untouched_before(before[..from], stretch, action, step)
  var offset = 0
  for index in from..to {
    invariant offset == length_of(before[from..index], stretch.edition)
    invariant frames_in(runs[..index])
      == corrected(frames_in(before[..index]), stretch, action, step)

    spec done = runs[..index]
    edit run = runs[index]
    if run.is_in(stretch.edition) {
      run.undergo(action, offset, step)
      offset += run.count
    }

    proof one_more_run(before, from, index, to, runs[index], stretch, action, step)
    proof frames_join(done, [runs[index]])
  }

  proof untouched_after(before, runs, from, to, stretch, action, step)
}

// The run is `offset` frames into the stretch, and `step` is the latest.
fn Run.undergo(edit self, action: Action, offset: Int, step: Step) {
  match action {
    :remove => {
      @holds += 1
      @removed_at = @removed_at else u32(step)
      @decided_by = u32(step)
    }
    :restore => {
      @holds -= 1
      @decided_by = @added_at
      if @holds == 0 and @removed_at is some(from) {
        absence = Absence { from, until: step }
        if edit @absences is some(past) {
          past.edit_value(own => own.add(absence))
        } else {
          @absences = Frozen.of(Absences(absence))
        }

        @removed_at = none
      }
    }
    :replace(replacement, first_picture) => if @removed_at is none {
      @decided_by = u32(replacement)
      @first_picture = first_picture + offset
    }
    :credit_removal(removal) => @decided_by = u32(removal)
  }
}

// Counts `position` frames of an edition from runs[from], and returns the index of the run that
// holds the next one, and how far into the run it is. If there's no next one, that's runs.size.
fn locate(runs: [Run], from: Size, edition: Step, position: Int) -> (Size, Int) {
  require from <= runs.size, position >= 0
  claim from <= result.0 <= runs.size and result.1 >= 0
  claim length_of(runs[from..result.0], edition) + result.1 == position
  claim if result.0 == runs.size {
    result.1 == 0
  } else {
    runs[result.0].is_in(edition) and result.1 < runs[result.0].count
  }

  var offset = position
  for index in from..runs.size {
    run = runs[index]
    if run.is_in(edition) {
      if offset < run.count { return (index, offset) }
      offset -= run.count
    }
  }

  if offset > 0 { panic("the position is past the end of the edition") }
  (runs.size, 0)
}

// Makes a run begin at the frame that `locate` finds, and returns its index.
fn split(edit runs: List<Run>, from: Size, edition: Step, position: Int) -> Size {
  require from <= runs.size, position >= 0
  claim from <= result <= runs.size and runs[..from] == (old runs)[..from]
  claim length_of(runs[from..result], edition) == position
  claim result == runs.size or runs[result].is_in(edition)
  claim frames_in(runs) == frames_in(old runs)
  claim every step: Step { length_of(runs, step) == length_of(old runs, step) }
  claim every step: Step {
    if is_within(old runs, step) { is_within(runs, step) }
  }

  (index, offset) = locate(runs, from, edition, position)
  if offset == 0 { return index }

  run = runs[index]
  rest = Run {
    ..run,
    count: run.count - offset,
    first_serial: run.first_serial + offset,
    first_picture: run.first_picture + offset,
  }

  runs[index].count = offset
  runs.insert(index + 1, rest)
  proof splitting(old runs, runs, index)
  index + 1
}
