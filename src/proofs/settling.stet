// The lemmas that show that settling keeps the cut, and who has the last word once it's done.
part of assembly

// Settling changes nothing but pictures, and who has the last word.
spec fn has_same_cut(before: [Frame], after: [Frame]) -> Bool {
  after.size == before.size and every i, frame in after {
    frame == Frame { ..before[i], decided_by: frame.decided_by, picture: frame.picture }
  }
}

proof fn settling(original: Range, lines: [Line], count: Int) {
  claim has_same_cut(history(original, lines), settled_by(original, lines, count))

  if lines.get(count - 1) is some(last) {
    settling(original, lines, count - 1)
    before = settled_by(original, lines, count - 1)
    action: timeline.Action = if last.effect is :replace(_, pictures) {
      :replace(count, pictures.first)
    } else {
      :credit_removal(count)
    }

    prove every at, frame in corrected(before, stretch_of(last), action, lines.size) {
      frame == Frame { ..before[at], decided_by: frame.decided_by, picture: frame.picture }
    } by {
      timeline.correcting_one(before, stretch_of(last), action, lines.size, at)
    }
  }
}

proof fn settling_keeps_the_reel(assembly: Assembly) {
  claim keeps_edition(
    history(assembly.original, assembly.lines),
    final_frames(assembly),
    assembly.lines.size,
  )

  settling(assembly.original, assembly.lines, assembly.lines.size)
}

proof fn only_withdrawals_withdraw(lines: [Line], step: Int) {
  claim if withdrawal_of(lines, step) is some(withdrawal) { is_withdrawal(lines[withdrawal - 1]) }

  if lines.size > 0 { only_withdrawals_withdraw(without_last(lines), step) }
}

// Without withdrawals, a frame remembers its last removal.
proof fn remembering(original: Range, lines: [Line], at: Int) {
  spec frames = history(original, lines)

  require are_in_editions(original, lines), 0 <= at < frames.size
  require not lines.any(line => is_withdrawal(line)), frames[at].removed_at is not none

  claim is_last_removal(lines, frames[at].decided_by, lines.size, frames, at)

  (earlier, from) = (without_last(lines), was_at(original, lines, at))
  correcting_last(original, lines, at)
  if not removes(lines, lines.size, frames, at) {
    remembering(original, earlier, from)
    prove every step in 1..lines.size {
      removes(lines, step, frames, at) == removes(earlier, step, history(original, earlier), from)
    } by {
      named_as_before(original, lines, step, at)
    }
  }
}

proof fn settling_removed(original: Range, lines: [Line], count: Size, at: Int) {
  spec frames = history(original, lines)

  require count <= lines.size, 0 <= at < frames.size, frames[at].removed_at is not none

  spec word = settled_by(original, lines, count)[at].decided_by
  claim if lines.any(line => is_withdrawal(line)) {
    is_last_removal(lines, word, count, frames, at)
      or every step in 1..=count { not removes(lines, step, frames, at) }
  } else {
    word == frames[at].decided_by
  }

  if count > 0 {
    settling_removed(original, lines, count - 1, at)
    settling_one(original, lines, count, at)
  }
}

proof fn settling_picture(original: Range, lines: [Line], count: Size, at: Int) {
  spec frames = history(original, lines)

  require count <= lines.size, 0 <= at < frames.size, frames[at].removed_at is none
  require every step in 1..=count { not removes(lines, step, frames, at) }

  spec frame = settled_by(original, lines, count)[at]
  claim match last_replacement(lines, count, frames, at) {
    some((step, picture)) => frame.decided_by == step and frame.picture == picture
    none => frame == frames[at]
  }

  if count > 0 {
    settling_picture(original, lines, count - 1, at)
    settling_one(original, lines, count, at)
  }
}

// What settling one more step does to one frame.
proof fn settling_one(original: Range, lines: [Line], step: Step, at: Int) {
  spec frames = history(original, lines)

  require 1 <= step <= lines.size, 0 <= at < frames.size

  spec before = settled_by(original, lines, step - 1)
  claim settled_by(original, lines, step)[at]
    == if frames[at].removed_at is none and picture_from(lines, step, frames, at) is some(picture) {
      Frame { ..before[at], decided_by: step, picture }
    } else if removes(lines, step, frames, at) and lines.any(line => is_withdrawal(line)) {
      Frame { ..before[at], decided_by: step }
    } else {
      before[at]
    }

  stretch = stretch_of(lines[step - 1])
  settling(original, lines, step - 1)
  timeline.same_positions(frames, before, stretch.edition, at)
  if lines[step - 1].effect is :replace(_, pictures) {
    timeline.correcting_one(before, stretch, :replace(step, pictures.first), lines.size, at)
  } else {
    timeline.correcting_one(before, stretch, :credit_removal(step), lines.size, at)
  }
}
