import io
import system
import ./assembly { Assembly, Segment }
import ./delivery { Delivery }
import ./fixes
import ./numbers { FrameNumber, Range }
import ./report

pub fn range(first: FrameNumber, last: FrameNumber) -> Range { Range { first, last } }

pub fn entry(name: Str, size: Int = 1, kind: system.FileKind = :file) -> io.Entry {
  modified = system.FileTime { seconds: 0, subsecond_nanos: 0 }
  io.Entry { name, stat: system.Stat { kind, size, modified, device: 1, inode: 1 } }
}

pub fn delivery_with(name: Str, pictures: [Int]) -> Delivery {
  Delivery(name, pictures.map(number => entry("f{number}.dpx")))
}

// A batch's name, the pictures that arrived, and its fixes.txt.
pub data Batch { name: Text, pictures: List<Int> = [], text: Text }

pub fn assemble(original: [Int], batches: [Batch]) -> Assembly {
  var assembly = Assembly(delivery_with("scan", original))
  for batch in batches {
    assembly =
      assembly.with_batch(delivery_with(batch.name, batch.pictures), fixes.parse(batch.text))
  }

  assembly
}

// Each text is the fixes.txt of a batch that has pictures 1 and 2. The batches are named a, b, c
// and so on, and one that names no edition is for the original.
pub fn assemble_texts(original: [Int], texts: [Str]) -> Assembly {
  assemble(original, List.filled_by(texts.size, i => Batch {
    name: "abcde"[i..i + 1],
    pictures: [1, 2],
    text: if texts[i].starts_with("edition") { texts[i] } else { "edition original\n{texts[i]}" },
  }))
}

pub fn segments_of(assembly: Assembly) -> List<Segment> { assembly.segments(assembly.settled()) }

pub fn report_on(assembly: Assembly) -> Text {
  settled = assembly.settled()
  report.write(assembly, settled, assembly.segments(settled))
}
