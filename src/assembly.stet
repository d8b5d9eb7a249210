// The original, and the batches that have been applied to it. The code that works on that is in
// assembly/, what it has to do is in specs/, and the lemmas that show that it does are in proofs/.
part assembly/batches, assembly/reel, assembly/settling
part specs/batches, specs/history, specs/insertions, specs/reel, specs/settling
part proofs/history, proofs/insertions, proofs/reel, proofs/settling, proofs/withdrawals

import ./delivery { Delivery, has_number }
import ./fixes { Change, Fix, Fixes, Side }
import ./numbers { FrameNumber, Range, max_frame_number, size_of }
import ./timeline {
  Anchor, Frame, Step, Stretch, Timeline, anchor_at, corrected, count_seen, credited, edition_of,
  frames_in, hangs_on, is_in_stretch, is_seen, keeps_edition, new_frames, taken_out, with_inserted,
}

// Consecutive steps, which don't include `after`.
pub data Steps { after: Step, last: Step }

// What a change does, once its numbers have been turned into positions and its names into steps.
// The first three are corrections. An insertion's stretch is empty, and marks where it goes.
pub type Effect =
  | replace(stretch: Stretch, pictures: Range)
  | insert(stretch: Stretch, side: Side, pictures: Range)
  | remove(stretch: Stretch)
  | withdraw(targets: Steps)

// A line of fixes.txt that has become a step of the timeline.
pub data Line { delivery: Size, fix: Fix, effect: Effect }

pub type Assembly {
  pub readonly original: Range,
  pub readonly timeline: Timeline,
  pub readonly deliveries: List<Delivery>,          // the original, and then the batches
  pub readonly editions: List<Step>,                // the edition that each delivery completed
  pub readonly lines: List<Line> = [],              // steps 1 and up
  pub readonly withdrawn_by: List<Step?> = [none],  // by step
  pub readonly ever_inserted: Int = 0,              // frames, even if withdrawn
}
  claim frames_in(@timeline.runs) == history(@original, @lines)
  claim @timeline.anchors == anchors_of(@original, @lines)
  claim @timeline.latest == @lines.size and @editions.size == @deliveries.size
  claim are_in_editions(@original, @lines)
  claim @withdrawn_by == withdrawals(@lines)
  claim every edition in @editions { edition <= @lines.size }
  claim @ever_inserted == @lines.sum(line => inserted_by(line))
  claim @original.last + @ever_inserted <= max_frame_number

// `frames` is what the original should hold. Without it, a frame that's missing from either end
// can't be noticed.
pub fn Assembly.new(take delivery: Delivery, frames: Range? = none) -> Assembly {
  claim fails == (delivery.span is none)
  claim if succeeds {
    some(result.original) == (frames else delivery.span)
      and result.deliveries == [delivery]
      and result.editions == [0]
      and result.lines.is_empty()
  }

  span = delivery.span else fail Refusal.no_pictures
  original = frames else span
  Assembly {
    original,
    timeline: Timeline(original.first, original.count()),
    deliveries: [delivery],
    editions: [0],
  }
}

pub fn Assembly.is_standing(self, step: Step) -> Bool {
  require step >= 1
  claim result == stands(@lines, step)

  @withdrawn_by[step] is none and @line(step).effect is not :withdraw(_)
}

pub fn Assembly.has_withdrawals(self) -> Bool {
  claim result == @lines.any(line => is_withdrawal(line))

  @lines.any(line => line.effect is :withdraw(_))
}

pub fn Assembly.line(self, step: Step) -> read Line {
  require step >= 1

  @lines[step - 1]
}

// Returns the index of the delivery that a step came in.
pub fn Assembly.delivery_of(self, step: Step) -> Size {
  if step == 0 { 0 } else { @line(step).delivery }
}
