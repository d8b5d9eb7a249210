// The theorems on where an insertion ends up.
part of assembly

// Whatever comes later, an inserted frame lies between those that its sender saw on either side.
pub proof fn an_insertion_stays_between_its_neighbors(assembly: Assembly, step: Step, at: Int) {
  spec frames = history(assembly.original, assembly.lines)

  require 1 <= step <= assembly.lines.size, frames.get(at)?.added_at == step

  spec stretch = stretch_of(assembly.lines[step - 1])
  claim count_seen(frames[..at], stretch.edition) == stretch.start

  staying_between(assembly.original, assembly.lines, at)
}

// Whatever lies among an insertion's frames was put there by a sender who had seen it.
pub proof fn no_unseen_insertion_is_split(
  assembly: Assembly,
  step: Step,
  first: Int,
  at: Int,
  last: Int,
) {
  spec frames = history(assembly.original, assembly.lines)

  require 1 <= step <= assembly.lines.size, 0 <= first < at < last < frames.size
  require frames[first].added_at == step, frames[at].added_at != step, frames[last].added_at == step

  claim assembly.lines.get(frames[at].added_at - 1) is some(inner)
    and step <= stretch_of(inner).edition

  splitting_only_the_seen(assembly.original, assembly.lines, step, first, at, last)
}

// In its own edition, an insertion's stretch is directly on this side of frames[at].
pub spec fn is_beside(stretch: Stretch, side: Side, frames: [Frame], at: Int) -> Bool {
  0 <= at < frames.size
    and is_seen(frames[at], stretch.edition)
    and stretch.start
      == count_seen(frames[..at], stretch.edition) + if side == :after { 1 } else { 0 }
}

// Two senders saw frames[first] and frames[second] side by side. What one inserted after the first
// is ahead of what the other inserted before the second, whichever step came earlier.
pub proof fn after_is_ahead_of_before(
  assembly: Assembly,
  first: Int,
  second: Int,
  tail_at: Int,
  head_at: Int,
) {
  spec frames = history(assembly.original, assembly.lines)

  require 0 <= tail_at < frames.size, 1 <= frames[tail_at].added_at <= assembly.lines.size
  require 0 <= head_at < frames.size, 1 <= frames[head_at].added_at <= assembly.lines.size

  spec tail = assembly.lines[frames[tail_at].added_at - 1]
  spec head = assembly.lines[frames[head_at].added_at - 1]

  require side_of(tail) == Side.after, side_of(head) == Side.before
  require is_beside(stretch_of(tail), :after, frames, first),
    is_beside(stretch_of(tail), :before, frames, second)
  require is_beside(stretch_of(head), :after, frames, first),
    is_beside(stretch_of(head), :before, frames, second)

  claim tail_at < head_at

  (original, lines) = (assembly.original, assembly.lines)
  staying_between(original, lines, tail_at)
  anchor_is_named(original, lines, frames[tail_at].added_at, :after, first)
  anchor_is_named(original, lines, frames[head_at].added_at, :before, second)
  if head_at <= tail_at {
    nesting(original, lines, frames[head_at].added_at, head_at, tail_at, second)
  }
}
