// The lemmas that show that a frame's holds count the steps that keep it out.
part of assembly

spec fn keeps_out(lines: [Line], step: Int, frames: [Frame], at: Int) -> Bool {
  removes(lines, step, frames, at)
    or (frames.get(at)?.added_at == step and withdrawal_of(lines, step) is not none)
}

// How many of the first `count` steps keep a frame out.
spec fn holds_on(lines: [Line], count: Int, frames: [Frame], at: Int) -> Int {
  claim result >= 0

  if count <= 0 { return 0 }
  holds_on(lines, count - 1, frames, at) + if keeps_out(lines, count, frames, at) { 1 } else { 0 }
}

proof fn holds_add_up(lines: [Line], fewer: Int, count: Int, frames: [Frame], at: Int) {
  require fewer <= count
  claim holds_on(lines, fewer, frames, at) <= holds_on(lines, count, frames, at)
  decreases count - fewer

  if fewer < count { holds_add_up(lines, fewer, count - 1, frames, at) }
}

proof fn no_holds(lines: [Line], count: Int, frames: [Frame], at: Int) {
  claim (holds_on(lines, count, frames, at) == 0)
    == every step in 1..=count { not keeps_out(lines, step, frames, at) }

  if count > 0 { no_holds(lines, count - 1, frames, at) }
}

// An earlier step names an older frame just if it did before, and names none of the last step's.
proof fn named_as_before(original: Range, lines: [Line], step: Int, at: Int) {
  spec before = history(original, without_last(lines))
  spec after = history(original, lines)

  require are_in_editions(original, lines), 1 <= step <= lines.size, 0 <= at < after.size

  spec stretch = stretch_of(lines[step - 1])
  claim is_in_stretch(stretch, after, at)
    == (after[at].added_at < lines.size
      and is_in_stretch(stretch, before, was_at(original, lines, at)))

  tracing_back(original, lines, at, stretch.edition)
}

proof fn held_as_before(original: Range, lines: [Line], count: Int, at: Int) {
  spec earlier = without_last(lines)
  spec after = history(original, lines)

  require are_in_editions(original, lines), 0 <= count < lines.size, 0 <= at < after.size

  spec last = lines[earlier.size]

  require not is_withdrawal(last)

  claim holds_on(lines, count, after, at)
    == if after[at].added_at == lines.size {
      0
    } else {
      holds_on(earlier, count, history(original, earlier), was_at(original, lines, at))
    }

  if count > 0 {
    held_as_before(original, lines, count - 1, at)
    named_as_before(original, lines, count, at)
    tracing_back(original, lines, at, 0)
  }
}

// A frame is out just while something holds it. While it's in, its own step has the last word.
spec fn follows_holds(frame: Frame, latest: Int) -> Bool {
  (every absence in frame.absences { absence.until <= latest }) and match frame.removed_at {
    none => frame.holds == 0 and frame.decided_by == frame.added_at
    some(since) => frame.holds > 0 and since <= latest
  }
}

// What a withdrawal does to one frame, as it comes to one more of its targets.
proof fn undoing_one(
  frames: [Frame],
  earlier: [Line],
  after: Int,
  target: Int,
  step: Step,
  at: Int,
) {
  require after < target, 1 <= target <= earlier.size, 0 <= at < frames.size
  require stretch_of(earlier[target - 1]).edition < step

  spec before = undone(frames, earlier, after, target - 1, step)
  claim undone(frames, earlier, after, target, step)[at]
    == if removes(earlier, target, frames, at) {
      timeline.acted_on(before[at], 0, :restore, step)
    } else if stands(earlier, target)
        and side_of(earlier[target - 1]) is not none
        and frames[at].added_at == target {
          timeline.acted_on(before[at], 0, :remove, step)
        } else {
          before[at]
        }

  stretch = stretch_of(earlier[target - 1])
  undoing_later(frames, earlier, after, target - 1, step, stretch.edition)
  timeline.correcting_one(before, stretch, :restore, step, at)
}

// Partway through a withdrawal, the first `count` steps hold a frame as they will, and the rest as
// they did.
proof fn withdrawing(original: Range, lines: [Line], targets: Steps, count: Int, at: Int) {
  spec earlier = without_last(lines)
  spec before = history(original, earlier)
  spec after = history(original, lines)

  require are_in_editions(original, lines), 0 <= count < lines.size, 0 <= at < before.size
  require lines[earlier.size].effect == :withdraw(targets)
  require before[at].holds == holds_on(earlier, earlier.size, before, at)
  require follows_holds(before[at], lines.size)

  spec frame = undone(before, earlier, targets.after, min(count, targets.last), lines.size)[at]
  claim frame.holds
    == before[at].holds + holds_on(lines, count, after, at) - holds_on(earlier, count, before, at)
  claim follows_holds(frame, lines.size)

  if count > 0 {
    withdrawing(original, lines, targets, count - 1, at)
    named_as_before(original, lines, count, at)
    prove was_at(original, lines, at) == at
    tracing_back(original, lines, at, 0)
    if targets.after < count <= targets.last {
      undoing_one(before, earlier, targets.after, count, lines.size, at)
      holds_add_up(earlier, count, earlier.size, before, at)
      if before[at].added_at == count { has_an_anchor(original, earlier, at) }
      prove not stands(lines, count)
    }
  }
}

proof fn counting_holds(original: Range, lines: [Line], at: Int) {
  spec frames = history(original, lines)

  require are_in_editions(original, lines), 0 <= at < frames.size

  claim frames[at].holds == holds_on(lines, lines.size, frames, at)
  claim follows_holds(frames[at], lines.size)

  if lines.last() is some(last) {
    earlier = without_last(lines)
    tracing_back(original, lines, at, 0)
    if frames[at].added_at < lines.size {
      counting_holds(original, earlier, was_at(original, lines, at))
    }

    if last.effect is :withdraw(targets) {
      withdrawing(original, lines, targets, earlier.size, at)
    } else {
      held_as_before(original, lines, earlier.size, at)
      correcting_last(original, lines, at)
    }
  }
}

// What the last step did to one frame, unless it's a withdrawal.
proof fn correcting_last(original: Range, lines: [Line], at: Int) {
  spec frames = history(original, lines)
  spec step = lines.size

  require are_in_editions(original, lines), 0 <= at < frames.size
  require step > 0, not is_withdrawal(lines[step - 1])

  spec before = history(original, without_last(lines))
  claim if frames[at].added_at == step {
    frames[at] == Frame {
      added_at: step,
      serial: frames[at].serial,
      decided_by: step,
      picture: frames[at].picture,
    } and not removes(lines, step, frames, at)
  } else if removes(lines, step, frames, at) {
    frames[at] == timeline.acted_on(before[at], 0, :remove, step)
      and was_at(original, lines, at) == at
  } else {
    frames[at] == before[was_at(original, lines, at)]
  }

  tracing_back(original, lines, at, 0)
  if lines[step - 1].effect is :remove(_) {
    named_as_before(original, lines, step, at)
    timeline.correcting_one(before, stretch_of(lines[step - 1]), :remove, step, at)
  }
}
