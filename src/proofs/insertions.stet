// The lemmas that follow an insertion and its neighbors through all the later lines.
part of assembly

spec fn without_last(lines: [Line]) -> [Line] { lines[..max(lines.size - 1, 0)] }

// Where the last line added its frames, if it added any.
spec fn last_place(original: Range, lines: [Line]) -> Int {
  last = lines.last() else return 0
  side = side_of(last) else return 0
  earlier = without_last(lines)
  timeline.insertion_place(
    history(original, earlier),
    anchors_of(original, earlier),
    stretch_of(last).edition,
    stretch_of(last).start,
    side,
  )
}

// Where an older frame was before the last line.
spec fn was_at(original: Range, lines: [Line], at: Int) -> Int {
  last = lines.last() else return at
  if at < last_place(original, lines) { at } else { at - inserted_by(last) }
}

// A frame is either one of the last line's, or is to every earlier edition what it was
// before.
proof fn tracing_back(original: Range, lines: [Line], at: Int, edition: Step) {
  require edition < lines.size, 0 <= at < history(original, lines).size

  spec last = lines[lines.size - 1]
  spec before = history(original, without_last(lines))
  spec after = history(original, lines)
  spec start = last_place(original, lines)
  spec from = was_at(original, lines, at)
  claim 0 <= start <= before.size
  claim if start <= at < start + inserted_by(last) {
    after[at].added_at == lines.size
      and count_seen(after[..at], edition) == count_seen(before[..start], edition)
  } else {
    0 <= from < before.size
      and after[at].added_at < lines.size
      and after[at].added_at == before[from].added_at
      and after[at].serial == before[from].serial
      and is_seen(after[at], edition) == is_seen(before[from], edition)
      and count_seen(after[..at], edition) == count_seen(before[..from], edition)
  }

  history_only_grows(original, without_last(lines))
  if last.effect is :insert(_, _, pictures) {
    added = new_frames(lines.size, pictures.first, size_of(pictures))
    counting_past_unseen(before, start, added, at, edition)
  } else {
    no_frame_moves(original, lines, edition)
  }
}

proof fn counting_past_unseen(before: [Frame], start: Int, added: [Frame], at: Int, edition: Step) {
  require 0 <= start <= before.size, 0 <= at <= before.size + added.size
  require every frame in added { frame.added_at > edition }

  spec after = before[..start] + added + before[start..]
  spec from = if at < start { at } else { max(at - added.size, start) }
  claim count_seen(after[..at], edition) == count_seen(before[..from], edition)

  if at > 0 { counting_past_unseen(before, start, added, at - 1, edition) }
}

proof fn staying_between(original: Range, lines: [Line], at: Int) {
  spec frames = history(original, lines)

  require are_in_editions(original, lines), 0 <= at < frames.size
  require 1 <= frames[at].added_at <= lines.size

  spec stretch = stretch_of(lines[frames[at].added_at - 1])
  claim count_seen(frames[..at], stretch.edition) == stretch.start

  earlier = without_last(lines)
  tracing_back(original, lines, at, stretch.edition)
  if frames[at].added_at < lines.size {
    staying_between(original, earlier, was_at(original, lines, at))
  }
}

proof fn anchors_are_older(original: Range, lines: [Line]) {
  require are_in_editions(original, lines)

  claim timeline.point_back(anchors_of(original, lines))

  if lines.size > 0 { anchors_are_older(original, without_last(lines)) }
}

// Whatever lies among an insertion's frames, or between them and the frame that it was made before,
// hangs on the frame that it named.
proof fn nesting(original: Range, lines: [Line], step: Step, first: Int, at: Int, end: Int) {
  spec frames = history(original, lines)
  spec anchors = anchors_of(original, lines)

  require are_in_editions(original, lines), 1 <= step <= lines.size
  require 0 <= first <= at < end < frames.size, frames[first].added_at == step
  require frames[end].added_at == step
    or (side_of(lines[step - 1]) == Side.before
      and is_beside(stretch_of(lines[step - 1]), :before, frames, end))

  claim hangs_on(anchors, frames[at].added_at, step - 1) == anchors[step]

  earlier = without_last(lines)
  last = lines[lines.size - 1]
  before = history(original, earlier)
  tracing_back(original, lines, first, 0)
  tracing_back(original, lines, at, 0)
  tracing_back(original, lines, end, stretch_of(lines[step - 1]).edition)
  (from, to) = (was_at(original, lines, first), was_at(original, lines, end))
  if frames[end].added_at != step {
    anchor_is_named(original, lines, step, :before, end)
    stretch = stretch_of(lines[step - 1])
    timeline.only_one_place(before, stretch.edition, stretch.start, to)
  }

  if step < lines.size {
    if frames[at].added_at < lines.size {
      nesting(original, earlier, step, from, was_at(original, lines, at), to)
      timeline.hangs_as_before(
        anchors_of(original, earlier),
        anchors[lines.size],
        frames[at].added_at,
        step - 1,
      )
    } else {
      start = last_place(original, lines)
      prove from < start <= to
      nesting(original, earlier, step, from, start - 1, to)
      if start < to { nesting(original, earlier, step, from, start, to) }
      anchors_are_older(original, earlier)
      has_an_anchor(original, earlier, from)
      timeline.nesting_within(
        before,
        anchors_of(original, earlier),
        stretch_of(last).edition,
        stretch_of(last).start,
        side_of(last) else :before,
        step,
      )
    }
  }
}

proof fn has_an_anchor(original: Range, lines: [Line], at: Int) {
  spec frames = history(original, lines)

  require are_in_editions(original, lines), 0 <= at < frames.size
  require 1 <= frames[at].added_at <= lines.size

  claim anchors_of(original, lines)[frames[at].added_at] is some((side, _, _))
    and side_of(lines[frames[at].added_at - 1]) == side

  tracing_back(original, lines, at, 0)
  if frames[at].added_at < lines.size {
    has_an_anchor(original, without_last(lines), was_at(original, lines, at))
  }
}

proof fn splitting_only_the_seen(
  original: Range,
  lines: [Line],
  step: Step,
  first: Int,
  at: Int,
  end: Int,
) {
  spec frames = history(original, lines)

  require are_in_editions(original, lines), 1 <= step <= lines.size
  require 0 <= first < at < end < frames.size
  require frames[first].added_at == step, frames[at].added_at != step, frames[end].added_at == step

  claim lines.get(frames[at].added_at - 1) is some(inner) and step <= stretch_of(inner).edition

  earlier = without_last(lines)
  last = lines[lines.size - 1]
  tracing_back(original, lines, first, 0)
  tracing_back(original, lines, at, 0)
  tracing_back(original, lines, end, 0)
  (from, to) = (was_at(original, lines, first), was_at(original, lines, end))
  if frames[at].added_at < lines.size {
    splitting_only_the_seen(original, earlier, step, from, was_at(original, lines, at), to)
  } else {
    start = last_place(original, lines)
    nesting(original, earlier, step, from, start - 1, to)
    if start < to { nesting(original, earlier, step, from, start, to) }
    anchors_are_older(original, earlier)
    has_an_anchor(original, earlier, from)
    timeline.not_splitting(
      history(original, earlier),
      anchors_of(original, earlier),
      stretch_of(last).edition,
      stretch_of(last).start,
      side_of(last) else :before,
      step,
    )
  }
}

// An insertion's anchor is still the frame that it named, wherever that has moved to.
proof fn anchor_is_named(original: Range, lines: [Line], step: Step, side: Side, at: Int) {
  spec frames = history(original, lines)

  require are_in_editions(original, lines), 1 <= step <= lines.size
  require side_of(lines[step - 1]) == side, is_beside(stretch_of(lines[step - 1]), side, frames, at)

  claim anchors_of(original, lines)[step] == some((side, frames[at].added_at, frames[at].serial))

  earlier = without_last(lines)
  stretch = stretch_of(lines[step - 1])
  from = was_at(original, lines, at)
  tracing_back(original, lines, at, stretch.edition)
  if step < lines.size {
    anchor_is_named(original, earlier, step, side, from)
  } else {
    timeline.only_one_place(
      history(original, earlier),
      stretch.edition,
      count_seen(frames[..at], stretch.edition),
      from,
    )
  }
}
