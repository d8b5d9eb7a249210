// Who has to have the last word on each frame, and the theorems on what stands.
part of assembly

// The history, once each of the first `count` steps that stands has had its word on the frames that
// it names. The removals have had theirs already, unless a withdrawal made the frames forget it.
pub spec fn settled_by(original: Range, lines: [Line], count: Int) -> [Frame] {
  claim result.size == history(original, lines).size

  last = lines.get(count - 1) else return history(original, lines)
  before = settled_by(original, lines, count - 1)
  if not stands(lines, count) { return before }
  match last.effect {
    :replace(stretch, pictures) =>
      corrected(before, stretch, :replace(count, pictures.first), lines.size)
    :remove(stretch) if lines.any(line => is_withdrawal(line)) =>
      corrected(before, stretch, :credit_removal(count), lines.size)
    :remove(_) | :insert(_, _, _) | :withdraw(_) => before
  }
}

pub spec fn final_frames(assembly: Assembly) -> [Frame] {
  credited(
    settled_by(assembly.original, assembly.lines, assembly.lines.size),
    withdrawals(assembly.lines),
  )
}

pub spec fn is_settled(settled: Timeline, assembly: Assembly) -> Bool {
  frames_in(settled.runs) == final_frames(assembly) and settled.latest == assembly.lines.size
}

// A frame is in the reel unless its insertion was withdrawn, or a standing removal names it.
pub proof fn only_what_stands_keeps_a_frame_out(assembly: Assembly, at: Int) {
  spec lines = assembly.lines
  spec frames = history(assembly.original, lines)

  require 0 <= at < frames.size

  claim is_seen(final_frames(assembly)[at], lines.size)
    == (withdrawal_of(lines, frames[at].added_at) is none
      and every step in 1..=lines.size { not removes(lines, step, frames, at) })
  claim is_seen(final_frames(assembly)[at], lines.size) == (frames[at].removed_at is none)

  settling_keeps_the_reel(assembly)
  history_only_grows(assembly.original, lines)
  counting_holds(assembly.original, lines, at)

  // It's in the reel just when nothing holds it out.
  prove is_seen(frames[at], lines.size) == (frames[at].holds == 0)
  no_holds(lines, lines.size, frames, at)
}

pub spec fn is_last_removal(
  lines: [Line],
  step: Int,
  count: Int,
  frames: [Frame],
  at: Int,
) -> Bool {
  removes(lines, step, frames, at)
    and every later in step + 1..=count { not removes(lines, later, frames, at) }
}

// The picture that a step has for frames[at], if it's a standing replacement that names it.
pub spec fn picture_from(lines: [Line], step: Int, frames: [Frame], at: Int) -> Int? {
  line = try lines.get(step - 1)
  :replace(stretch, pictures) = line.effect else return none
  if not (stands(lines, step) and is_in_stretch(stretch, frames, at)) { return none }
  pictures.first + count_seen(frames[..at], stretch.edition) - stretch.start
}

// The last of the first `count` steps to have such a picture, and that picture.
pub spec fn last_replacement(lines: [Line], count: Int, frames: [Frame], at: Int) -> (Int, Int)? {
  claim if result is some((step, _)) { stands(lines, step) }

  if count <= 0 { return none }
  if picture_from(lines, count, frames, at) is some(picture) { return (count, picture) }
  last_replacement(lines, count - 1, frames, at)
}

// The last word on a frame is with the line that withdrew its insertion, or else its last standing
// removal, or else its latest standing picture. It's never with a withdrawn correction.
pub proof fn only_what_stands_has_the_last_word(assembly: Assembly, at: Int) {
  spec lines = assembly.lines
  spec frames = history(assembly.original, lines)

  require 0 <= at < frames.size

  spec frame = final_frames(assembly)[at]
  claim if withdrawal_of(lines, frame.added_at) is some(withdrawal) {
    frame.decided_by == withdrawal
  } else if not is_seen(frame, lines.size) {
    is_last_removal(lines, frame.decided_by, lines.size, frames, at)
  } else {
    (frame.decided_by, frame.picture)
      == (last_replacement(lines, lines.size, frames, at) else (frame.added_at, frames[at].picture))
  }

  claim withdrawal_of(lines, frame.decided_by) is none

  original = assembly.original
  only_what_stands_keeps_a_frame_out(assembly, at)
  settling(original, lines, lines.size)
  only_withdrawals_withdraw(lines, frame.added_at)
  if frames[at].removed_at is none {
    counting_holds(original, lines, at)
    settling_picture(original, lines, lines.size, at)
  } else {
    settling_removed(original, lines, lines.size, at)
    if not lines.any(line => is_withdrawal(line)) { remembering(original, lines, at) }
  }
}
