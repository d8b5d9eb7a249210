// The lemmas that carry facts about runs over to their frames.
part of timeline

spec fn length_of(runs: [Run], edition: Step) -> Int {
  claim result >= 0

  runs.sum(run => if run.is_in(edition) { run.count } else { 0 })
}

// No run was added after this step.
spec fn is_within(runs: [Run], step: Step) -> Bool {
  every run in runs { run.added_at <= step }
}

// Each insertion names a frame that's older than it.
pub spec fn point_back(anchors: [Anchor?]) -> Bool {
  every step, anchor in anchors {
    if anchor is some((_, parent, _)) { parent < step }
  }
}

pub proof fn hangs_as_before(anchors: [Anchor?], added: Anchor?, step: Int, edition: Int) {
  require step < anchors.size
  claim hangs_on(anchors + [added], step, edition) == hangs_on(anchors, step, edition)
}

proof fn frames_join(a: [Run], b: [Run]) {
  claim frames_in(a + b) == frames_in(a) + frames_in(b)

  if b.size > 0 { frames_join(a, b[..b.size - 1]) }
}

proof fn seen_in_run(run: Run, count: Int, edition: Step) {
  require count >= 0
  claim count_seen(first_frames(run, count), edition) == if run.is_in(edition) { count } else { 0 }

  if count > 0 { seen_in_run(run, count - 1, edition) }
}

proof fn length_counts_frames(runs: [Run], edition: Step) {
  claim length_of(runs, edition) == count_seen(frames_in(runs), edition)

  if runs.last() is some(last) { length_counts_frames(runs[..runs.size - 1], edition) }
}

spec fn shares_history(a: Run, b: Run) -> Bool {
  b == Run { ..a, count: b.count, first_serial: b.first_serial, first_picture: b.first_picture }
}

proof fn splitting(before: [Run], after: [Run], index: Int) {
  require 0 <= index < before.size, after.size == before.size + 1

  spec run = before[index]
  spec head = after[index]
  spec rest = after[index + 1]

  require after == before[..index] + [head, rest] + before[index + 1..]
  require shares_history(run, head), shares_history(run, rest), head.count + rest.count == run.count
  require head.first_picture == run.first_picture,
    rest.first_picture == run.first_picture + head.count
  require head.first_serial == run.first_serial, rest.first_serial == run.first_serial + head.count

  claim frames_in(after) == frames_in(before)
}

proof fn filtering(runs: [Run], edition: Step) {
  claim frames_in(runs.filter(run => run.is_in(edition))) == edition_of(frames_in(runs), edition)

  if runs.last() is some(last) {
    filtering(runs[..runs.size - 1], edition)
    seen_in_run(last, last.count, edition)
  }
}

pub proof fn only_one_place(frames: [Frame], edition: Step, position: Int, at: Int) {
  require 0 <= at <= frames.size, count_seen(frames[..at], edition) == position
  require at == frames.size or is_seen(frames[at], edition)
  claim place_of(frames, edition, position) == at
}

pub proof fn unseen(head: [Frame], added: [Frame], rest: [Frame], edition: Step) {
  require every frame in added { frame.added_at > edition }
  claim edition_of(head + added + rest, edition) == edition_of(head + rest, edition)
}

// A run of the edition begins with the frame at its position.
proof fn begins_at(runs: [Run], index: Int, edition: Step) {
  require 0 <= index <= runs.size, index == runs.size or runs[index].is_in(edition)

  spec frames = frames_in(runs)
  spec position = length_of(runs[..index], edition)
  spec at = frames_in(runs[..index]).size
  claim position <= count_seen(frames, edition) and place_of(frames, edition, position) == at
  claim frames[..at] == frames_in(runs[..index])
  claim if index == runs.size {
    at == frames.size
  } else {
    at < frames.size
      and frames[at].added_at == runs[index].added_at
      and frames[at].serial == runs[index].first_serial
  }

  frames_join(runs[..index], runs[index..])
  length_counts_frames(runs[..index], edition)
  if index < runs.size { frames_join([runs[index]], runs[index + 1..]) }

  only_one_place(frames, edition, position, at)
}

// The edition's last run ahead of runs[next] ends with the frame at the previous position.
proof fn ends_at(runs: [Run], index: Int, next: Int, edition: Step) {
  require 0 <= index < next <= runs.size, runs[index].is_in(edition)
  require every i in index + 1..next { not runs[i].is_in(edition) }

  spec frames = frames_in(runs)
  spec position = length_of(runs[..next], edition)
  spec run = runs[index]
  claim anchor_at(frames, edition, position, :after)
    == some((Side.after, run.added_at, run.first_serial + run.count - 1))

  at = frames_in(runs[..index + 1]).size - 1
  frames_join(runs[..index + 1], runs[index + 1..])
  length_counts_frames(runs[..index + 1], edition)
  prove length_of(runs[index + 1..next], edition) == 0
  prove count_seen(frames[..at + 1], edition) == position
  only_one_place(frames, edition, position - 1, at)
}

proof fn passing(
  runs: [Run],
  anchors: [Anchor?],
  index: Int,
  next: Int,
  edition: Step,
  anchor: Anchor,
) {
  require 0 < index <= next <= runs.size
  require runs[index - 1].is_in(edition)
    or hangs_on(anchors, runs[index - 1].added_at, edition) == anchor
  require every i in index..next {
    not runs[i].is_in(edition) and hangs_on(anchors, runs[i].added_at, edition) != anchor
  }

  claim place_behind(frames_in(runs[..next]), anchors, edition, anchor)
    == frames_in(runs[..index]).size

  if index < next { passing(runs, anchors, index, next - 1, edition, anchor) }
}

proof fn inserting(runs: [Run], index: Int, run: Run) {
  require 0 <= index <= runs.size
  require run.removed_at is none, run.holds == 0, run.absences is none
  require run.decided_by == run.added_at, run.first_serial == 0

  spec frames = frames_in(runs)
  spec at = frames_in(runs[..index]).size
  spec after = frames_in(runs[..index] + [run] + runs[index..])
  claim at <= frames.size
  claim after
    == frames[..at] + new_frames(run.added_at, run.first_picture, run.count) + frames[at..]
  claim every sent: Step {
    if sent < run.added_at { edition_of(after, sent) == edition_of(frames, sent) }
  }

  frames_join(runs[..index], runs[index..])
  frames_join(runs[..index] + [run], runs[index..])
  added = first_frames(run, run.count)
  prove every sent: Step {
    if sent < run.added_at { edition_of(after, sent) == edition_of(frames, sent) }
  } by {
    unseen(frames[..at], added, frames[at..], sent)
  }
}

// Frames that lie before the stretch, after it or outside its edition are left as they were.
proof fn untouched(done: [Frame], more: [Frame], stretch: Stretch, action: Action, step: Step) {
  spec start = count_seen(done, stretch.edition)
  spec count = count_seen(more, stretch.edition)

  require count == 0 or start + count <= stretch.start or start >= stretch.start + stretch.count

  claim corrected(done + more, stretch, action, step)
    == corrected(done, stretch, action, step) + more

  if more.last() is some(last) {
    earlier = more[..more.size - 1]
    untouched(done, earlier, stretch, action, step)
  }
}

proof fn untouched_before(runs: [Run], stretch: Stretch, action: Action, step: Step) {
  require length_of(runs, stretch.edition) == stretch.start
  claim corrected(frames_in(runs), stretch, action, step) == frames_in(runs)

  length_counts_frames(runs, stretch.edition)
  untouched([], frames_in(runs), stretch, action, step)
}

proof fn untouched_after(
  before: [Run],
  after: [Run],
  from: Int,
  to: Int,
  stretch: Stretch,
  action: Action,
  step: Step,
) {
  require 0 <= from <= to <= before.size, after.size == before.size, after[to..] == before[to..]
  require length_of(before[..from], stretch.edition) == stretch.start
  require length_of(before[from..to], stretch.edition) == stretch.count
  require frames_in(after[..to]) == corrected(frames_in(before[..to]), stretch, action, step)
  claim frames_in(after) == corrected(frames_in(before), stretch, action, step)

  length_counts_frames(before[..to], stretch.edition)
  untouched(frames_in(before[..to]), frames_in(before[to..]), stretch, action, step)
  frames_join(before[..to], before[to..])
  frames_join(after[..to], after[to..])
}

// `changed` is what the step makes of a run that's `offset` frames into its stretch.
spec fn is_acted_on(run: Run, changed: Run, offset: Int, action: Action, step: Step) -> Bool {
  changed.count == run.count and every i in 0..run.count {
    first_frames(changed, run.count)[i]
      == acted_on(first_frames(run, run.count)[i], offset + i, action, step)
  }
}

proof fn inside(
  done: [Frame],
  run: Run,
  changed: Run,
  count: Int,
  stretch: Stretch,
  action: Action,
  step: Step,
) {
  spec offset = count_seen(done, stretch.edition) - stretch.start

  require run.is_in(stretch.edition), offset >= 0, count >= 0, offset + count <= stretch.count
  require is_acted_on(run, changed, offset, action, step)

  claim corrected(done + first_frames(run, count), stretch, action, step)
    == corrected(done, stretch, action, step) + first_frames(changed, count)

  if count > 0 {
    inside(done, run, changed, count - 1, stretch, action, step)
    seen_in_run(run, count - 1, stretch.edition)
  }
}

proof fn one_more_run(
  runs: [Run],
  from: Int,
  index: Int,
  to: Int,
  changed: Run,
  stretch: Stretch,
  action: Action,
  step: Step,
) {
  require 0 <= from <= index < to <= runs.size
  require length_of(runs[..from], stretch.edition) == stretch.start
  require length_of(runs[from..to], stretch.edition) == stretch.count

  spec run = runs[index]
  spec offset = length_of(runs[from..index], stretch.edition)

  require if run.is_in(stretch.edition) {
    is_acted_on(run, changed, offset, action, step)
  } else {
    changed == run
  }

  claim corrected(frames_in(runs[..index + 1]), stretch, action, step)
    == corrected(frames_in(runs[..index]), stretch, action, step) + frames_in([changed])

  done = frames_in(runs[..index])
  if run.is_in(stretch.edition) {
    length_counts_frames(runs[..index], stretch.edition)
    inside(done, run, changed, run.count, stretch, action, step)
  } else {
    seen_in_run(run, run.count, stretch.edition)
    untouched(done, first_frames(run, run.count), stretch, action, step)
  }
}

proof fn taking_out(before: [Run], after: [Run], insertion: Step, step: Step) {
  require after.size == before.size
  require every i, run in before {
    if run.added_at == insertion {
      after[i] == Run {
        ..run,
        holds: after[i].holds,
        removed_at: after[i].removed_at,
        decided_by: after[i].decided_by,
      }
        and after[i].holds == run.holds + 1
        and after[i].removed_at is some(since)
        and since == (run.removed_at else step)
        and after[i].decided_by == step
    } else {
      after[i] == run
    }
  }

  claim frames_in(after) == taken_out(frames_in(before), insertion, step)

  if before.last() is some(last) {
    taking_out(before[..before.size - 1], after[..after.size - 1], insertion, step)
  }
}

pub proof fn correcting_one(
  frames: [Frame],
  stretch: Stretch,
  action: Action,
  step: Step,
  at: Int,
) {
  require 0 <= at < frames.size
  claim corrected(frames, stretch, action, step)[at]
    == if is_in_stretch(stretch, frames, at) {
      acted_on(frames[at], count_seen(frames[..at], stretch.edition) - stretch.start, action, step)
    } else {
      frames[at]
    }

  if at < frames.size - 1 {
    correcting_one(frames[..frames.size - 1], stretch, action, step, at)
  }
}

pub proof fn editions_are_kept(frames: [Frame], stretch: Stretch, action: Action, step: Step) {
  claim corrected(frames, stretch, action, step).size == frames.size
  claim every edition: Step {
    if edition < step {
      keeps_edition(frames, corrected(frames, stretch, action, step), edition)
    }
  }

  if frames.size > 0 {
    editions_are_kept(frames[..frames.size - 1], stretch, action, step)
  }
}

// Where one run's frames lie among those of all the runs.
pub proof fn frames_of_run(runs: [Run], index: Int) {
  require 0 <= index < runs.size

  spec run = runs[index]
  spec start = frames_in(runs[..index]).size
  claim frames_in(runs[..index + 1]).size == start + run.count
  claim every at in start..start + run.count {
    frames_in(runs).get(at) is some(frame)
      and frame.decided_by == run.decided_by
      and frame.picture == run.first_picture + at - start
  }
}

pub proof fn same_deciders(runs: [Run], step: Step) {
  claim frames_in(runs).any(frame => frame.decided_by == step)
    == runs.any(run => run.decided_by == step)

  if runs.last() is some(last) { same_deciders(runs[..runs.size - 1], step) }
}

pub proof fn same_sources(before: [Frame], after: [Frame], edition: Step) {
  require keeps_edition(before, after, edition)
  require every i in 0..before.size { after[i].added_at == before[i].added_at }
  claim edition_of(after, edition).map(frame => frame.added_at)
    == edition_of(before, edition).map(frame => frame.added_at)

  if before.size > 0 {
    same_sources(before[..before.size - 1], after[..after.size - 1], edition)
  }
}

pub proof fn same_positions(before: [Frame], after: [Frame], edition: Step, at: Int) {
  require keeps_edition(before, after, edition), 0 <= at <= before.size
  claim count_seen(after[..at], edition) == count_seen(before[..at], edition)

  if at > 0 { same_positions(before, after, edition, at - 1) }
}

// To find what a step hangs on in an older edition, go on from what it hangs on in a newer one.
proof fn hanging_further(anchors: [Anchor?], step: Int, older: Int, newer: Int) {
  require point_back(anchors), older <= newer < step
  claim match hangs_on(anchors, step, newer) {
    none => hangs_on(anchors, step, older) is none
    some(anchor) => anchor.1 <= newer
      and hangs_on(anchors, step, older)
        == if anchor.1 <= older { some(anchor) } else { hangs_on(anchors, anchor.1, older) }
  }

  decreases step - newer

  if anchors.get(step) is some(some((_, parent, _))) and parent > newer {
    hanging_further(anchors, parent, older, newer)
  }
}

// An insertion's anchor, in terms of the frames that it's put between.
proof fn neighbors(frames: [Frame], anchors: [Anchor?], edition: Step, position: Int, side: Side) {
  spec at = insertion_place(frames, anchors, edition, position, side)
  spec anchor = anchor_at(frames, edition, position, side)

  require 0 <= position <= count_seen(frames, edition), 0 < at < frames.size

  spec previous = frames[at - 1]
  spec next = frames[at]
  claim anchor is not none
  claim if side == :before {
    is_seen(next, edition) and anchor == some((side, next.added_at, next.serial))
  }

  claim if side == :after {
    anchor == some((side, previous.added_at, previous.serial))
      or anchor == hangs_on(anchors, previous.added_at, edition)
  }

  claim if side == :after { anchor != hangs_on(anchors, next.added_at, edition) }

  if side == :after and is_seen(previous, edition) {
    only_one_place(frames, edition, position - 1, at - 1)
  }
}

// What's inserted into the frames that hang where a step does, or between them and the frame that
// they're before, hangs there too.
pub proof fn nesting_within(
  frames: [Frame],
  anchors: [Anchor?],
  edition: Step,
  position: Int,
  side: Side,
  step: Step,
) {
  spec at = insertion_place(frames, anchors, edition, position, side)

  require point_back(anchors), step < anchors.size, anchors[step] is not none
  require 0 <= position <= count_seen(frames, edition), 0 < at < frames.size
  require hangs_on(anchors, frames[at - 1].added_at, step - 1) == anchors[step]
  require hangs_on(anchors, frames[at].added_at, step - 1) == anchors[step]
    or anchors[step] == some((Side.before, frames[at].added_at, frames[at].serial))

  spec anchor = anchor_at(frames, edition, position, side)
  claim hangs_on(anchors + [anchor], anchors.size, step - 1) == anchors[step]

  (previous, next) = (frames[at - 1].added_at, frames[at].added_at)
  neighbors(frames, anchors, edition, position, side)
  (older, newer) = (min(edition, step - 1), max(edition, step - 1))
  if previous > newer { hanging_further(anchors, previous, older, newer) }
  if next > newer { hanging_further(anchors, next, older, newer) }
}

// Only a sender who saw a step can insert into the frames that hang where it does.
pub proof fn not_splitting(
  frames: [Frame],
  anchors: [Anchor?],
  edition: Step,
  position: Int,
  side: Side,
  step: Step,
) {
  spec at = insertion_place(frames, anchors, edition, position, side)

  require point_back(anchors), step < anchors.size, anchors[step] is not none
  require 0 <= position <= count_seen(frames, edition), 0 < at < frames.size
  require hangs_on(anchors, frames[at - 1].added_at, step - 1) == anchors[step]
  require hangs_on(anchors, frames[at].added_at, step - 1) == anchors[step]

  claim step <= edition

  // To an older edition both neighbors hang alike, and an insertion never stops between two such.
  neighbors(frames, anchors, edition, position, side)
  if edition < step {
    hanging_further(anchors, frames[at - 1].added_at, edition, step - 1)
    hanging_further(anchors, frames[at].added_at, edition, step - 1)
  }
}
