// Compares the program with a slow model, which keeps a record for each frame and a full copy of
// each edition.
import ./assembly { Assembly }
import ./helpers { Batch, assemble }
import ./overlaps

type Small = Int where 0 <= it <= 11
type Kind = replace | insert_before | insert_after | remove
data DrawnLine { kind: Kind, start: Small, count: Small, picture: Small }
data DrawnBatch { edition: Small, numbered_from: Small?, lost: Small, lines: List<DrawnLine> }

data Frame { step: Int, picture: Int, is_missing: Bool, is_removed: Bool = false }

data Model {
  frames: List<Frame> = [],  // by id
  order: List<Int> = [],     // the id of every frame that there has ever been
  editions: List<List<Int>> = [],
  steps: Int = 0,
  inserted: Int = 0,
}

const first_number = 100

fn Model.finish_edition(edit self) {
  @editions.push(@order.filter(id => not @frames[id].is_removed))
}

fn Model.add(edit self, at: Int, frame: Frame) {
  @order.insert(at, @frames.size)
  @frames.push(frame)
}

// Makes the change in the model, and returns the line that asks the program for it.
fn Model.correct(edit self, edition: [Int], first: Int, lost: Int, line: DrawnLine) -> Text {
  @steps += 1
  step = @steps
  start = line.start % edition.size
  count = 1 + line.count % min(edition.size - start, 4)
  supplied = List.filled_by(count, i => {
    Frame { step, picture: line.picture + i, is_missing: line.picture + i == lost }
  })

  frames = "{first + start}-{first + start + count - 1}"
  pictures = "{line.picture}-{line.picture + count - 1}"

  match line.kind {
    :replace => {
      for i, id in edition[start..start + count] {
        if not @frames[id].is_removed { @frames[id] = supplied[i] }
      }

      "replace {frames} with {pictures}"
    }
    :remove => {
      for id in edition[start..start + count] {
        @frames[id] = Frame { ..@frames[id], step, is_removed: true }
      }

      "remove {frames}"
    }
    :insert_before | :insert_after => {
      is_after = line.kind == :insert_after
      next = edition.get(if is_after { start + 1 } else { start })
      at = if next is some(id) { @order.find(id) else panic("it's kept") } else { @order.size }
      for i, frame in supplied { @add(at + i, frame) }
      @inserted += count
      "insert {pictures} {if is_after { "after" } else { "before" }} {first + start}"
    }
  }
}

fn frames_of(assembly: Assembly) -> List<Frame> {
  var frames = List<Frame>()
  for segment in assembly.segments() {
    expect segment.frames.first == first_number + frames.size
    expect segment.frames.count() == segment.pictures.count()
    for picture in segment.pictures.first..=segment.pictures.last {
      frames.push(Frame { step: segment.step, picture, is_missing: segment.is_missing })
    }
  }

  frames
}

test "the reel, its count and what's superseded match the model" (
  inner_arrived: [Bool; 8],
  drawn: List<DrawnBatch>,
) {
  var model = Model {}, original = List<Int>(), batches = List<Batch>()
  for i in 0..10 {
    is_missing = 1 <= i <= 8 and not inner_arrived[i - 1]
    model.add(i, Frame { step: 0, picture: first_number + i, is_missing })
    if not is_missing { original.push(first_number + i) }
  }

  model.finish_edition()
  for batch in drawn {
    index = batch.edition % model.editions.size
    edition = copy model.editions[index]
    if edition.is_empty() or batch.lines.is_empty() { continue }  // Both are refused.

    var text = if index == 0 { "edition original\n" } else { "edition b{index}\n" }
    if batch.numbered_from is some(first) {
      text += "numbered {first}-{first + edition.size - 1}\n"
    }

    for line in batch.lines {
      text += model.correct(edition, batch.numbered_from else first_number, batch.lost, line) + "\n"
    }

    pictures = List.filled_by(16, i => Int(i)).filter(picture => picture != batch.lost)
    batches.push(Batch { name: "b{model.editions.size}", pictures, text })
    model.finish_edition()
  }

  assembly = assemble(original, batches)
  expect frames_of(assembly) == model.editions[batches.size].map(id => model.frames[id])
  expect assembly.editions.map(edition => assembly.timeline.length(edition))
    == model.editions.map(edition => Int(edition.size))
  expect assembly.timeline.inserted == model.inserted
  expect assembly.timeline.removed == model.frames.count(frame => frame.is_removed)
  expect overlaps.superseded(assembly).map(overlap => Int(overlap.step))
    == List
      .filled_by(model.steps, i => i + 1)
      .filter(step => not model.frames.any(frame => frame.step == step))
  for overlap in overlaps.superseded(assembly) + overlaps.crossed(assembly) {
    expect not overlap.others.is_empty() and not overlap.others.has(overlap.step)
  }
}
