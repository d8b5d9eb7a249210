// What a list of steps does to the frames, one frame at a time, and the theorems on editions.
part of assembly

pub spec fn is_withdrawal(correction: Correction) -> Bool {
  correction.fix.change is :withdraw(_, _)
}

pub spec fn side_of(correction: Correction) -> Side? {
  if correction.fix.change is :insert(_, side, _) { side } else { none }
}

pub spec fn inserted_by(fix: Fix) -> Int {
  if fix.change is :insert(pictures, _, _) { size_of(pictures) } else { 0 }
}

// The first withdrawal to name a step. Neither the original nor a withdrawal can be withdrawn.
pub spec fn withdrawal_of(corrections: [Correction], step: Int) -> Step? {
  claim if result is some(withdrawal) { 1 <= step < withdrawal <= corrections.size }

  if not (1 <= step < corrections.size) or is_withdrawal(corrections[step - 1]) { return none }
  if withdrawal_of(corrections[..corrections.size - 1], step) is some(first) { return first }
  last = corrections[corrections.size - 1]
  if is_withdrawal(last) and last.targets.after < step <= last.targets.last {
    corrections.size
  } else {
    none
  }
}

pub spec fn withdrawals(corrections: [Correction]) -> [Step?] {
  range_list(0, corrections.size + 1).map(step => withdrawal_of(corrections, step))
}

// The step is a replacement, an insertion or a removal, and hasn't been withdrawn.
pub spec fn stands(corrections: [Correction], step: Int) -> Bool {
  corrections.get(step - 1) is some(correction)
    and not is_withdrawal(correction)
    and withdrawal_of(corrections, step) is none
}

// The step is a standing removal that names frames[at].
pub spec fn removes(corrections: [Correction], step: Int, frames: [Frame], at: Int) -> Bool {
  stands(corrections, step)
    and corrections[step - 1].fix.change is :remove(_)
    and is_in_stretch(corrections[step - 1].stretch, frames, at)
}

// Every frame that there has ever been, once the cut has been corrected one step after another.
pub spec fn history(original: Range, corrections: [Correction]) -> [Frame] {
  last = corrections.last() else return new_frames(0, original.first, size_of(original))
  before = history(original, corrections[..corrections.size - 1])
  step = corrections.size
  match last.fix.change {
    :replace(_, _) => before
    :remove(_) => corrected(before, last.stretch, :remove, step)
    :insert(pictures, side, _) => with_inserted(
      before,
      anchors_of(original, corrections[..corrections.size - 1]),
      last.stretch.edition,
      last.stretch.start,
      side,
      new_frames(step, pictures.first, size_of(pictures)),
    )
    :withdraw(_, _) => undone(
      before,
      corrections[..corrections.size - 1],
      last.targets.after,
      last.targets.last,
      step,
    )
  }
}

// The frames, once `step` has undone the cuts that still stood among the steps up to `last`.
pub spec fn undone(
  frames: [Frame],
  earlier: [Correction],
  after: Int,
  last: Int,
  step: Step,
) -> [Frame] {
  claim result.size == frames.size
  claim every i, frame in result {
    frame.added_at == frames[i].added_at and frame.serial == frames[i].serial
  }

  decreases last - after

  if last <= after { return frames }
  before = undone(frames, earlier, after, last - 1, step)
  if not stands(earlier, last) { return before }
  match earlier[last - 1].fix.change {
    :remove(_) => corrected(before, earlier[last - 1].stretch, :restore, step)
    :insert(_, _, _) => taken_out(before, last, step)
    :replace(_, _) | :withdraw(_, _) => before
  }
}

// The frame that each step was inserted beside, if it's an insertion.
pub spec fn anchors_of(original: Range, corrections: [Correction]) -> [Anchor?] {
  claim result.size == corrections.size + 1

  last = corrections.last() else return [none]
  earlier = corrections[..corrections.size - 1]
  :insert(_, side, _) = last.fix.change else return anchors_of(original, earlier) + [none]
  anchors_of(original, earlier)
    + [anchor_at(history(original, earlier), last.stretch.edition, last.stretch.start, side)]
}

// Each correction was made for an earlier edition, and each insertion names a frame of it. Each
// withdrawal names earlier steps.
pub spec fn are_in_editions(original: Range, corrections: [Correction]) -> Bool {
  claim if result {
    every i, correction in corrections { correction.stretch.edition <= i }
  }

  last = corrections.last() else return true
  earlier = corrections[..corrections.size - 1]
  are_in_editions(original, earlier)
    and last.stretch.edition <= earlier.size
    and last.targets.last <= earlier.size
    and names_a_frame(last, count_seen(history(original, earlier), last.stretch.edition))
}

pub spec fn names_a_frame(correction: Correction, length: Int) -> Bool {
  side = side_of(correction) else return true
  if side == :before {
    correction.stretch.start < length
  } else {
    1 <= correction.stretch.start <= length
  }
}

// Whatever comes later, an edition has as many frames from each step, in the same order, as the
// reel had when that edition was the latest.
pub proof fn an_edition_stays_as_sent(original: Range, corrections: [Correction], edition: Step) {
  require edition <= corrections.size
  claim edition_of(history(original, corrections), edition).map(frame => frame.added_at)
    == edition_of(history(original, corrections[..edition]), edition).map(frame => frame.added_at)

  if edition < corrections.size {
    an_edition_stays_as_sent(original, corrections[..corrections.size - 1], edition)
    one_more_correction(original, corrections, edition)
  }
}

// A withdrawal, like any step but an insertion, leaves every frame where it was, and in the same
// earlier editions. So every correction still names the frames that it did.
pub proof fn no_frame_moves(original: Range, corrections: [Correction], edition: Step) {
  require edition < corrections.size, side_of(corrections[corrections.size - 1]) is none

  spec earlier = corrections[..corrections.size - 1]
  spec before = history(original, earlier)
  spec after = history(original, corrections)
  claim keeps_edition(before, after, edition)
  claim every i, frame in after {
    frame.added_at == before[i].added_at and frame.serial == before[i].serial
  }

  last = corrections[earlier.size]
  timeline.editions_are_kept(before, last.stretch, :remove, corrections.size)
  undoing_later(before, earlier, last.targets.after, last.targets.last, corrections.size, edition)
}
