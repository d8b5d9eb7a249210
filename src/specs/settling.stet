// Who has to have the last word on each frame, and the theorems on what stands.
part of assembly

// The history, once each of the first `count` steps that stands has had its word on the frames that
// it names. The removals have had theirs already, unless a withdrawal made the frames forget it.
pub spec fn settled_by(original: Range, corrections: [Correction], count: Int) -> [Frame] {
  claim result.size == history(original, corrections).size

  last = corrections.get(count - 1) else return history(original, corrections)
  before = settled_by(original, corrections, count - 1)
  if not stands(corrections, count) { return before }
  match last.fix.change {
    :replace(_, pictures) =>
      corrected(before, last.stretch, :replace(count, pictures.first), corrections.size)
    :remove(_) if corrections.any(correction => is_withdrawal(correction)) =>
      corrected(before, last.stretch, :credit_removal(count), corrections.size)
    :remove(_) | :insert(_, _, _) | :withdraw(_, _) => before
  }
}

pub spec fn final_frames(assembly: Assembly) -> [Frame] {
  credited(
    settled_by(assembly.original, assembly.corrections, assembly.corrections.size),
    withdrawals(assembly.corrections),
  )
}

pub spec fn is_settled(settled: Timeline, assembly: Assembly) -> Bool {
  frames_in(settled.runs) == final_frames(assembly) and settled.latest == assembly.corrections.size
}

// A frame is in the reel unless its insertion was withdrawn, or a standing removal names it.
pub proof fn only_what_stands_keeps_a_frame_out(assembly: Assembly, at: Int) {
  spec corrections = assembly.corrections
  spec frames = history(assembly.original, corrections)

  require 0 <= at < frames.size

  claim is_seen(final_frames(assembly)[at], corrections.size)
    == (withdrawal_of(corrections, frames[at].added_at) is none
      and every step in 1..=corrections.size { not removes(corrections, step, frames, at) })
  claim is_seen(final_frames(assembly)[at], corrections.size) == (frames[at].removed_at is none)

  settling_keeps_the_reel(assembly)
  history_only_grows(assembly.original, corrections)
  counting_holds(assembly.original, corrections, at)

  // It's in the reel just when nothing holds it out.
  prove is_seen(frames[at], corrections.size) == (frames[at].holds == 0)
  no_holds(corrections, corrections.size, frames, at)
}

pub spec fn is_last_removal(
  corrections: [Correction],
  step: Int,
  count: Int,
  frames: [Frame],
  at: Int,
) -> Bool {
  removes(corrections, step, frames, at)
    and every later in step + 1..=count { not removes(corrections, later, frames, at) }
}

// The picture that a step has for frames[at], if it's a standing replacement that names it.
pub spec fn picture_from(corrections: [Correction], step: Int, frames: [Frame], at: Int) -> Int? {
  correction = try corrections.get(step - 1)
  stretch = correction.stretch
  :replace(_, pictures) = correction.fix.change else return none
  if not (stands(corrections, step) and is_in_stretch(stretch, frames, at)) { return none }
  pictures.first + count_seen(frames[..at], stretch.edition) - stretch.start
}

// The last of the first `count` steps to have such a picture, and that picture.
pub spec fn last_replacement(
  corrections: [Correction],
  count: Int,
  frames: [Frame],
  at: Int,
) -> (Int, Int)? {
  claim if result is some((step, _)) { stands(corrections, step) }

  if count <= 0 { return none }
  if picture_from(corrections, count, frames, at) is some(picture) { return (count, picture) }
  last_replacement(corrections, count - 1, frames, at)
}

// The last word on a frame is with the line that withdrew its insertion, or else its last standing
// removal, or else its latest standing picture. It's never with a withdrawn correction.
pub proof fn only_what_stands_has_the_last_word(assembly: Assembly, at: Int) {
  spec corrections = assembly.corrections
  spec frames = history(assembly.original, corrections)

  require 0 <= at < frames.size

  spec frame = final_frames(assembly)[at]
  claim if withdrawal_of(corrections, frame.added_at) is some(withdrawal) {
    frame.decided_by == withdrawal
  } else if not is_seen(frame, corrections.size) {
    is_last_removal(corrections, frame.decided_by, corrections.size, frames, at)
  } else {
    (frame.decided_by, frame.picture)
      == (last_replacement(corrections, corrections.size, frames, at)
        else (frame.added_at, frames[at].picture))
  }

  claim withdrawal_of(corrections, frame.decided_by) is none

  original = assembly.original
  only_what_stands_keeps_a_frame_out(assembly, at)
  settling(original, corrections, corrections.size)
  only_withdrawals_withdraw(corrections, frame.added_at)
  if frames[at].removed_at is none {
    counting_holds(original, corrections, at)
    settling_picture(original, corrections, corrections.size, at)
  } else {
    settling_removed(original, corrections, corrections.size, at)
    if not corrections.any(correction => is_withdrawal(correction)) {
      remembering(original, corrections, at)
    }
  }
}
