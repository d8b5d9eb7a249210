// The lemmas that follow an insertion and its neighbors through all the later corrections.
part of assembly

spec fn without_last(corrections: [Correction]) -> [Correction] {
  corrections[..max(corrections.size - 1, 0)]
}

// Where the last correction added its frames, if it added any.
spec fn last_place(original: Range, corrections: [Correction]) -> Int {
  last = corrections.last() else return 0
  side = side_of(last) else return 0
  earlier = without_last(corrections)
  timeline.insertion_place(
    history(original, earlier),
    anchors_of(original, earlier),
    last.stretch.edition,
    last.stretch.start,
    side,
  )
}

// Where an older frame was before the last correction.
spec fn was_at(original: Range, corrections: [Correction], at: Int) -> Int {
  last = corrections.last() else return at
  if at < last_place(original, corrections) { at } else { at - inserted_by(last.fix) }
}

// A frame is either one of the last correction's, or is to every earlier edition what it was
// before.
proof fn tracing_back(original: Range, corrections: [Correction], at: Int, edition: Step) {
  require edition < corrections.size, 0 <= at < history(original, corrections).size

  spec last = corrections[corrections.size - 1]
  spec before = history(original, without_last(corrections))
  spec after = history(original, corrections)
  spec start = last_place(original, corrections)
  spec from = was_at(original, corrections, at)
  claim 0 <= start <= before.size
  claim if start <= at < start + inserted_by(last.fix) {
    after[at].added_at == corrections.size
      and count_seen(after[..at], edition) == count_seen(before[..start], edition)
  } else {
    0 <= from < before.size
      and after[at].added_at < corrections.size
      and after[at].added_at == before[from].added_at
      and after[at].serial == before[from].serial
      and is_seen(after[at], edition) == is_seen(before[from], edition)
      and count_seen(after[..at], edition) == count_seen(before[..from], edition)
  }

  history_only_grows(original, without_last(corrections))
  if last.fix.change is :insert(pictures, _, _) {
    added = new_frames(corrections.size, pictures.first, size_of(pictures))
    counting_past_unseen(before, start, added, at, edition)
  } else {
    no_frame_moves(original, corrections, edition)
  }
}

proof fn counting_past_unseen(before: [Frame], start: Int, added: [Frame], at: Int, edition: Step) {
  require 0 <= start <= before.size, 0 <= at <= before.size + added.size
  require every frame in added { frame.added_at > edition }

  spec after = before[..start] + added + before[start..]
  spec from = if at < start { at } else { max(at - added.size, start) }
  claim count_seen(after[..at], edition) == count_seen(before[..from], edition)

  if at > 0 { counting_past_unseen(before, start, added, at - 1, edition) }
}

proof fn staying_between(original: Range, corrections: [Correction], at: Int) {
  spec frames = history(original, corrections)

  require are_in_editions(original, corrections), 0 <= at < frames.size
  require 1 <= frames[at].added_at <= corrections.size

  spec stretch = corrections[frames[at].added_at - 1].stretch
  claim count_seen(frames[..at], stretch.edition) == stretch.start

  earlier = without_last(corrections)
  tracing_back(original, corrections, at, stretch.edition)
  if frames[at].added_at < corrections.size {
    staying_between(original, earlier, was_at(original, corrections, at))
  }
}

proof fn anchors_are_older(original: Range, corrections: [Correction]) {
  require are_in_editions(original, corrections)

  claim timeline.point_back(anchors_of(original, corrections))

  if corrections.size > 0 { anchors_are_older(original, without_last(corrections)) }
}

// Whatever lies among an insertion's frames, or between them and the frame that it was made before,
// hangs on the frame that it named.
proof fn nesting(
  original: Range,
  corrections: [Correction],
  step: Step,
  first: Int,
  at: Int,
  end: Int,
) {
  spec frames = history(original, corrections)
  spec anchors = anchors_of(original, corrections)

  require are_in_editions(original, corrections), 1 <= step <= corrections.size
  require 0 <= first <= at < end < frames.size, frames[first].added_at == step
  require frames[end].added_at == step
    or (side_of(corrections[step - 1]) == Side.before
      and is_beside(corrections[step - 1].stretch, :before, frames, end))

  claim hangs_on(anchors, frames[at].added_at, step - 1) == anchors[step]

  earlier = without_last(corrections)
  last = corrections[corrections.size - 1]
  before = history(original, earlier)
  tracing_back(original, corrections, first, 0)
  tracing_back(original, corrections, at, 0)
  tracing_back(original, corrections, end, corrections[step - 1].stretch.edition)
  (from, to) = (was_at(original, corrections, first), was_at(original, corrections, end))
  if frames[end].added_at != step {
    anchor_is_named(original, corrections, step, :before, end)
    stretch = corrections[step - 1].stretch
    timeline.only_one_place(before, stretch.edition, stretch.start, to)
  }

  if step < corrections.size {
    if frames[at].added_at < corrections.size {
      nesting(original, earlier, step, from, was_at(original, corrections, at), to)
      timeline.hangs_as_before(
        anchors_of(original, earlier),
        anchors[corrections.size],
        frames[at].added_at,
        step - 1,
      )
    } else {
      start = last_place(original, corrections)
      prove from < start <= to
      nesting(original, earlier, step, from, start - 1, to)
      if start < to { nesting(original, earlier, step, from, start, to) }
      anchors_are_older(original, earlier)
      has_an_anchor(original, earlier, from)
      timeline.nesting_within(
        before,
        anchors_of(original, earlier),
        last.stretch.edition,
        last.stretch.start,
        side_of(last) else :before,
        step,
      )
    }
  }
}

proof fn has_an_anchor(original: Range, corrections: [Correction], at: Int) {
  spec frames = history(original, corrections)

  require are_in_editions(original, corrections), 0 <= at < frames.size
  require 1 <= frames[at].added_at <= corrections.size

  claim anchors_of(original, corrections)[frames[at].added_at] is some((side, _, _))
    and side_of(corrections[frames[at].added_at - 1]) == side

  tracing_back(original, corrections, at, 0)
  if frames[at].added_at < corrections.size {
    has_an_anchor(original, without_last(corrections), was_at(original, corrections, at))
  }
}

proof fn splitting_only_the_seen(
  original: Range,
  corrections: [Correction],
  step: Step,
  first: Int,
  at: Int,
  end: Int,
) {
  spec frames = history(original, corrections)

  require are_in_editions(original, corrections), 1 <= step <= corrections.size
  require 0 <= first < at < end < frames.size
  require frames[first].added_at == step, frames[at].added_at != step, frames[end].added_at == step

  claim corrections.get(frames[at].added_at - 1) is some(inner) and step <= inner.stretch.edition

  earlier = without_last(corrections)
  last = corrections[corrections.size - 1]
  tracing_back(original, corrections, first, 0)
  tracing_back(original, corrections, at, 0)
  tracing_back(original, corrections, end, 0)
  (from, to) = (was_at(original, corrections, first), was_at(original, corrections, end))
  if frames[at].added_at < corrections.size {
    splitting_only_the_seen(original, earlier, step, from, was_at(original, corrections, at), to)
  } else {
    start = last_place(original, corrections)
    nesting(original, earlier, step, from, start - 1, to)
    if start < to { nesting(original, earlier, step, from, start, to) }
    anchors_are_older(original, earlier)
    has_an_anchor(original, earlier, from)
    timeline.not_splitting(
      history(original, earlier),
      anchors_of(original, earlier),
      last.stretch.edition,
      last.stretch.start,
      side_of(last) else :before,
      step,
    )
  }
}

// An insertion's anchor is still the frame that it named, wherever that has moved to.
proof fn anchor_is_named(
  original: Range,
  corrections: [Correction],
  step: Step,
  side: Side,
  at: Int,
) {
  spec frames = history(original, corrections)

  require are_in_editions(original, corrections), 1 <= step <= corrections.size
  require side_of(corrections[step - 1]) == side,
    is_beside(corrections[step - 1].stretch, side, frames, at)

  claim anchors_of(original, corrections)[step]
    == some((side, frames[at].added_at, frames[at].serial))

  earlier = without_last(corrections)
  stretch = corrections[step - 1].stretch
  from = was_at(original, corrections, at)
  tracing_back(original, corrections, at, stretch.edition)
  if step < corrections.size {
    anchor_is_named(original, earlier, step, side, from)
  } else {
    timeline.only_one_place(
      history(original, earlier),
      stretch.edition,
      count_seen(frames[..at], stretch.edition),
      from,
    )
  }
}
