// What a list of steps does to the frames, one frame at a time, and the theorems on editions.
part of assembly

pub spec fn is_withdrawal(line: Line) -> Bool { line.effect is :withdraw(_) }

pub spec fn side_of(line: Line) -> Side? {
  if line.effect is :insert(_, side, _) { side } else { none }
}

pub spec fn inserted_by(line: Line) -> Int {
  if line.effect is :insert(_, _, pictures) { size_of(pictures) } else { 0 }
}

// A withdrawal names no frames.
pub spec fn stretch_of(line: Line) -> Stretch {
  match line.effect {
    :replace(stretch, _) | :insert(stretch, _, _) | :remove(stretch) => stretch
    :withdraw(_) => Stretch { edition: 0, start: 0, count: 0 }
  }
}

// The first withdrawal to name a step. Neither the original nor a withdrawal can be withdrawn.
pub spec fn withdrawal_of(lines: [Line], step: Int) -> Step? {
  claim if result is some(withdrawal) { 1 <= step < withdrawal <= lines.size }

  if not (1 <= step < lines.size) or is_withdrawal(lines[step - 1]) { return none }
  if withdrawal_of(lines[..lines.size - 1], step) is some(first) { return first }
  last = lines[lines.size - 1]
  if last.effect is :withdraw(targets) and targets.after < step <= targets.last {
    lines.size
  } else {
    none
  }
}

pub spec fn withdrawals(lines: [Line]) -> [Step?] {
  range_list(0, lines.size + 1).map(step => withdrawal_of(lines, step))
}

// The step is a replacement, an insertion or a removal, and hasn't been withdrawn.
pub spec fn stands(lines: [Line], step: Int) -> Bool {
  lines.get(step - 1) is some(line)
    and not is_withdrawal(line)
    and withdrawal_of(lines, step) is none
}

// The step is a standing removal that names frames[at].
pub spec fn removes(lines: [Line], step: Int, frames: [Frame], at: Int) -> Bool {
  stands(lines, step)
    and lines[step - 1].effect is :remove(stretch)
    and is_in_stretch(stretch, frames, at)
}

// Every frame that there has ever been, once the cut has been corrected one step after another.
pub spec fn history(original: Range, lines: [Line]) -> [Frame] {
  last = lines.last() else return new_frames(0, original.first, size_of(original))
  before = history(original, lines[..lines.size - 1])
  step = lines.size
  match last.effect {
    :replace(_, _) => before
    :remove(stretch) => corrected(before, stretch, :remove, step)
    :insert(stretch, side, pictures) => with_inserted(
      before,
      anchors_of(original, lines[..lines.size - 1]),
      stretch.edition,
      stretch.start,
      side,
      new_frames(step, pictures.first, size_of(pictures)),
    )
    :withdraw(targets) => undone(before, lines[..lines.size - 1], targets.after, targets.last, step)
  }
}

// The frames, once `step` has undone the cuts that still stood among the steps up to `last`.
pub spec fn undone(frames: [Frame], earlier: [Line], after: Int, last: Int, step: Step) -> [Frame] {
  claim result.size == frames.size
  claim every i, frame in result {
    frame.added_at == frames[i].added_at and frame.serial == frames[i].serial
  }

  decreases last - after

  if last <= after { return frames }
  before = undone(frames, earlier, after, last - 1, step)
  if not stands(earlier, last) { return before }
  match earlier[last - 1].effect {
    :remove(stretch) => corrected(before, stretch, :restore, step)
    :insert(_, _, _) => taken_out(before, last, step)
    :replace(_, _) | :withdraw(_) => before
  }
}

// The frame that each step was inserted beside, if it's an insertion.
pub spec fn anchors_of(original: Range, lines: [Line]) -> [Anchor?] {
  claim result.size == lines.size + 1

  last = lines.last() else return [none]
  earlier = lines[..lines.size - 1]
  :insert(stretch, side, _) = last.effect else return anchors_of(original, earlier) + [none]
  anchors_of(original, earlier)
    + [anchor_at(history(original, earlier), stretch.edition, stretch.start, side)]
}

// Each correction was made for an earlier edition, and each insertion names a frame of it. Each
// withdrawal names earlier steps.
pub spec fn are_in_editions(original: Range, lines: [Line]) -> Bool {
  claim if result {
    every i, line in lines { stretch_of(line).edition <= i }
  }

  last = lines.last() else return true
  earlier = lines[..lines.size - 1]
  are_in_editions(original, earlier)
    and stretch_of(last).edition <= earlier.size
    and (if last.effect is :withdraw(targets) { targets.last <= earlier.size })
    and names_a_frame(last, count_seen(history(original, earlier), stretch_of(last).edition))
}

pub spec fn names_a_frame(line: Line, length: Int) -> Bool {
  :insert(stretch, side, _) = line.effect else return true
  if side == :before { stretch.start < length } else { 1 <= stretch.start <= length }
}

// Whatever comes later, an edition has as many frames from each step, in the same order, as the
// reel had when that edition was the latest.
pub proof fn an_edition_stays_as_sent(original: Range, lines: [Line], edition: Step) {
  require edition <= lines.size
  claim edition_of(history(original, lines), edition).map(frame => frame.added_at)
    == edition_of(history(original, lines[..edition]), edition).map(frame => frame.added_at)

  if edition < lines.size {
    an_edition_stays_as_sent(original, lines[..lines.size - 1], edition)
    one_more_line(original, lines, edition)
  }
}

// A withdrawal, like any step but an insertion, leaves every frame where it was, and in the same
// earlier editions. So every correction still names the frames that it did.
pub proof fn no_frame_moves(original: Range, lines: [Line], edition: Step) {
  require edition < lines.size, side_of(lines[lines.size - 1]) is none

  spec earlier = lines[..lines.size - 1]
  spec before = history(original, earlier)
  spec after = history(original, lines)
  claim keeps_edition(before, after, edition)
  claim every i, frame in after {
    frame.added_at == before[i].added_at and frame.serial == before[i].serial
  }

  last = lines[earlier.size]
  timeline.editions_are_kept(before, stretch_of(last), :remove, lines.size)
  if last.effect is :withdraw(targets) {
    undoing_later(before, earlier, targets.after, targets.last, lines.size, edition)
  }
}
