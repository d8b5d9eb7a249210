// Applies each batch's corrections to the original, and works out the final reel.
import ./delivery { Delivery }
import ./fixes { Change, Fix, Fixes }
import ./numbers { FrameNumber, Range, max_frame_number }
import ./timeline { Step, Stretch, Timeline }

// Names the first edition in fixes.txt, whatever the original's folder is called.
const original_name = "original"

// A fix that has been placed in the timeline. An insertion's stretch is empty.
pub data Correction { delivery: Size, fix: Fix, stretch: Stretch }

pub type Assembly {
  pub readonly original: Range,
  pub readonly timeline: Timeline,
  pub readonly deliveries: List<Delivery>,          // the original, and then the batches
  pub readonly editions: List<Step>,                // the edition that each delivery completed
  pub readonly corrections: List<Correction> = [],  // steps 1 and up
}

pub type Refusal =
  | no_pictures
  | name_taken
  | unknown_edition(Text)
  | wrong_length(numbered: Range, length: Int)
  | outside_edition(line_number: Int, first: Int, length: Int)
  | too_many_frames(line_number: Int)

pub Refusal is Shown {
  fn text(self) -> LogLine {
    match self {
      :no_pictures => "has no numbered pictures, such as scan.000123.dpx"
      :name_taken => "a batch's folder needs a name of its own, and not 'original'"
      :unknown_edition(name) => "was made for {name}, but no delivery before it has that name"
      :wrong_length(numbered, length) =>
        "was made for an edition of {numbered.count()} frames, but that edition has {length}"
      :outside_edition(line, _, 0) => "line {line}: that edition has no frames"
      :outside_edition(line, first, length) =>
        "line {line}: that edition only has frames {first}-{first + length - 1}"
      :too_many_frames(line) => "line {line}: the reel's numbers would need more than 18 digits"
    }
  }
}

// `frames` is what the original should hold. Without it, a frame that's missing from either end
// can't be noticed.
pub fn Assembly.new(take delivery: Delivery, frames: Range? = none) -> Assembly {
  span = delivery.span else fail Refusal.no_pictures
  original = frames else span
  Assembly {
    original,
    timeline: Timeline(original.first, original.count()),
    deliveries: [delivery],
    editions: [0],
  }
}

// Every number in the batch is read against its edition, so no line shifts the ones below it.
pub fn Assembly.with_batch(take self, take delivery: Delivery, fixes: Fixes) -> Assembly {
  if @find_edition(delivery.name) is not none { fail Refusal.name_taken }
  edition = @find_edition(fixes.edition) else fail Refusal.unknown_edition(fixes.edition)
  length = @timeline.length(edition)
  if fixes.numbered is some(numbered) and numbered.count() != length {
    fail Refusal.wrong_length(numbered, length)
  }

  first = fixes.numbered?.first else @original.first
  for fix in fixes.list {
    stretch = place(fix.change, edition, first, length)
      else fail Refusal.outside_edition(fix.line_number, first, length)
    @apply(fix, stretch)
    @corrections.push(Correction { delivery: @deliveries.size, fix, stretch })
  }

  @deliveries.push(delivery)
  @editions.push(@timeline.latest)
  self
}

fn Assembly.find_edition(self, name: Str) -> Step? {
  if name == original_name { return 0 }
  @editions[try @deliveries.find_where(delivery => delivery.name == name)]
}

// Turns a change's numbers into positions, in an edition of `length` frames that's numbered from
// `first`. Returns none if it names a frame that the edition doesn't have.
fn place(change: Change, edition: Step, first: FrameNumber, length: Int) -> Stretch? {
  claim match change {
    :replace(frames, _) | :remove(frames) => if result is some(stretch) {
      first + stretch.start == frames.first
        and first + stretch.start + stretch.count - 1 == frames.last
    } else {
      frames.first < first or frames.last >= first + length
    }
    :insert(_, side, frame) => if result is some(stretch) {
      first + stretch.start == if side == :before { frame } else { frame + 1 }
    } else {
      frame < first or frame >= first + length
    }
  }

  claim if result is some(stretch) {
    stretch.edition == edition and stretch.start + stretch.count <= length
  }

  match change {
    :replace(frames, _) | :remove(frames) => {
      if frames.first < first or frames.last - first >= length { return none }
      Stretch { edition, start: frames.first - first, count: frames.count() }
    }
    :insert(_, side, frame) => {
      if frame < first or frame - first >= length { return none }
      Stretch { edition, start: frame - first + if side == :after { 1 } else { 0 }, count: 0 }
    }
  }
}

fn Assembly.apply(edit self, fix: Fix, stretch: Stretch) {
  match fix.change {
    :replace(_, pictures) => @timeline.correct(stretch, :replace(pictures.first))
    :remove(_) => @timeline.correct(stretch, :remove)
    :insert(pictures, _, _) => {
      if @original.last + @timeline.inserted + pictures.count() > max_frame_number {
        fail Refusal.too_many_frames(fix.line_number)
      }

      @timeline.insert(stretch.edition, stretch.start, pictures.first, pictures.count())
    }
  }
}

pub fn Assembly.correction(self, step: Step) -> read Correction {
  require step >= 1

  @corrections[step - 1]
}

// Returns the index of the delivery that a step came in.
pub fn Assembly.delivery_of(self, step: Step) -> Size {
  if step == 0 { 0 } else { @correction(step).delivery }
}

// Consecutive frames of the final reel, and the pictures that one step supplies for them.
pub data Segment { frames: Range, step: Step, pictures: Range, is_missing: Bool }

// Returns the final reel, numbered on from the original's first frame.
pub fn Assembly.segments(self) -> List<Segment> {
  var segments = List<Segment>(), next: Int = @original.first
  for run in @timeline.reel() {
    delivery = @deliveries[@delivery_of(run.decided_by)]
    for part in delivery.parts_of(numbers.range_from(run.first_picture, run.count)) {
      frames = numbers.range_from(next, part.pictures.count())
      segment = Segment {
        frames,
        step: run.decided_by,
        pictures: part.pictures,
        is_missing: part.is_missing,
      }

      if edit segments.last() is some(last) and last.is_continued_by(segment) {
        last.frames.last = segment.frames.last
        last.pictures.last = segment.pictures.last
      } else {
        segments.push(segment)
      }

      next += frames.count()
    }
  }

  segments
}

fn Segment.is_continued_by(self, next: Segment) -> Bool {
  @step == next.step
    and @is_missing == next.is_missing
    and @pictures.last + 1 == next.pictures.first
}
