// Counts the final reel, and lists it.
part of assembly

// The figures of the report's last line.
pub data Tally { original: Int, inserted: Int, removed: Int, total: Int }

pub fn Assembly.tally(self) -> Tally {
  claim result.original == size_of(@original) and result.total == final_count(self)
  claim result.inserted == inserted_count(@lines, @lines.size)
  claim result.removed == removed_count(self)

  var inserted = 0
  for index, line in @lines {
    if line.effect is :insert(_, _, pictures) and @is_standing(index + 1) {
      inserted += pictures.count()
    }
  }

  proof count_adds_up(self)
  (original, total) = (@original.count(), @timeline.length(@timeline.latest))
  Tally { original, inserted, removed: original + inserted - total, total }
}

// Consecutive frames of the final reel, and the pictures that one step supplies for them.
pub data Segment { frames: Range, step: Step, pictures: Range, is_missing: Bool }

// Returns the final reel, numbered on from the original's first frame.
pub fn Assembly.segments(self, settled: Timeline) -> List<Segment> {
  proved require is_settled(settled, self)
  claim is_reel_of(result, self)
  claim result.sum(segment => size_of(segment.frames)) == final_count(self) by {
    counting_segments(result, self, final_reel(self).size)
    count_adds_up(self)
  }

  var segments = List<Segment>(), next: Int = @original.first
  runs = settled.reel()
  for index, run in runs {
    invariant next == @original.first + frames_in(runs[..index]).size

    spec start = next
    proof timeline.frames_of_run(runs, index)
    delivery = @deliveries[@delivery_of(run.decided_by)]
    parts = delivery.parts_of(numbers.range_from(run.first_picture, run.count))
    for done, part in parts {
      invariant next - start
        == if done == 0 { 0 } else { parts[done - 1].pictures.last + 1 - run.first_picture }
      invariant are_numbered(segments, @original.first, next)

      frames = numbers.range_from(next, part.pictures.count())
      segment = Segment {
        frames,
        step: run.decided_by,
        pictures: part.pictures,
        is_missing: part.is_missing,
      }

      // It's true by itself, so it stays true when it's joined to the one before.
      prove is_true_of(segment, self)
      if edit segments.last() is some(last) and last.is_continued_by(segment) {
        last.frames.last = segment.frames.last
        last.pictures.last = segment.pictures.last
      } else {
        segments.push(segment)
      }

      next += frames.count()
    }
  }

  segments
}

fn Segment.is_continued_by(self, next: Segment) -> Bool {
  @step == next.step
    and @is_missing == next.is_missing
    and @pictures.last + 1 == next.pictures.first
}

pub fn Assembly.count_missing(self, segments: [Segment]) -> Int {
  proved require is_reel_of(segments, self)
  claim result == lost_count(self)

  proof counting_segments(segments, self, final_reel(self).size)
  segments.sum(segment => if segment.is_missing { segment.frames.count() } else { 0 })
}
