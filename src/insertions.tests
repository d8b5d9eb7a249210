// Crowds insertions, removals and withdrawals into a very short film, and checks what each sender
// can rely on. It only looks at the editions that the program gives, and places nothing itself.
import ./assembly { Assembly }
import ./fixes { Side }
import ./helpers { assemble, delivery_with, segments_of }

type Small = Int where 0 <= it <= 11

// A line with no side is a removal.
data DrawnLine { side: Side?, frame: Small, is_long: Bool }
data DrawnBatch { edition: Small, lines: [DrawnLine?; 3], withdraws: Small? }

// Nothing is replaced, so a frame is known by its picture.
data Frame { step: Int, picture: Int }

// `ahead` and `behind` are the frames that its sender saw on each side of it.
data Insertion { step: Int, edition: Int, side: Side, ahead: List<Frame>, behind: List<Frame> }
data Film { editions: List<List<Frame>>, insertions: List<Insertion> = [] }

fn Film.of(batches: [DrawnBatch]) -> Film {
  var assembly = assemble([0, 2], [])
  var film = Film { editions: [reel_of(assembly)] }
  for batch in batches {
    index = batch.edition % film.editions.size
    seen = film.editions[index]
    lines = batch.lines.filter_map(line => line)
    if seen.is_empty() or lines.is_empty() { continue }  // Both are refused.

    var text = "edition {assembly.deliveries[index].name}"
    for done, line in lines {
      number = line.frame % seen.size
      side = line.side else {
        text += "\nremove {number}"
        continue
      }

      text += "\ninsert {if line.is_long { "1-2" } else { "1" }} {side} {number}"
      cut = if side == :after { number + 1 } else { number }
      film.insertions.push(Insertion {
        step: assembly.lines.size + done + 1,
        edition: assembly.editions[index],
        side,
        ahead: seen[..cut],
        behind: seen[cut..],
      })
    }

    if batch.withdraws is some(earlier) and 1 <= earlier < film.editions.size {
      text += "\nwithdraw all of b{earlier}"
    }

    assembly = assembly.with_batch(delivery_with("b{film.editions.size}", []), fixes.parse(text))
    film.editions.push(reel_of(assembly))
  }

  film
}

fn reel_of(assembly: Assembly) -> List<Frame> {
  var frames = List<Frame>()
  for segment in segments_of(assembly) {
    for picture in segment.pictures.first..=segment.pictures.last {
      frames.push(Frame { step: segment.step, picture })
    }
  }

  frames
}

// In every edition, all the frames of the first kind are ahead of all those of the second.
fn Film.keeps_ahead(self, is_first: fn(Frame) -> Bool, is_second: fn(Frame) -> Bool) -> Bool {
  @editions.all(reel => not (reel.find_where(is_second) is some(at) and reel[at..].any(is_first)))
}

test "at a cut that two senders saw, after is ahead of before" (batches: [DrawnBatch; 8]) {
  film = Film.of(batches)
  for tail in film.insertions.filter(insertion => insertion.side == :after) {
    for head in film.insertions.filter(insertion => insertion.side == :before) {
      if tail.ahead.last() == head.ahead.last() and tail.behind.first() == head.behind.first() {
        expect film.keeps_ahead(frame => frame.step == tail.step, frame => frame.step == head.step)
      }
    }
  }
}

test "an insertion lies between the frames that its sender saw" (batches: [DrawnBatch; 8]) {
  film = Film.of(batches)
  for insertion in film.insertions {
    step = insertion.step
    expect film.keeps_ahead(frame => insertion.ahead.has(frame), frame => frame.step == step)
    expect film.keeps_ahead(frame => frame.step == step, frame => insertion.behind.has(frame))
  }
}

test "an insertion splits none that its sender hadn't seen" (batches: [DrawnBatch; 8]) {
  film = Film.of(batches)
  for insertion in film.insertions {
    for reel in film.editions {
      at = reel.find_where(frame => frame.step == insertion.step) else continue
      for unseen in reel[..at].filter(frame => frame.step > insertion.edition) {
        expect not reel[at..].any(frame => frame.step == unseen.step)
      }
    }
  }
}

test "two frames are in the same order in every edition that has both" (batches: [DrawnBatch; 8]) {
  film = Film.of(batches)
  for index, later in film.editions {
    for earlier in film.editions[..index] {
      expect later.filter(frame => earlier.has(frame)) == earlier.filter(frame => later.has(frame))
    }
  }
}
