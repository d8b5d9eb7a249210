import io
import system
import ./assembly { Assembly, Segment }
import ./delivery { Delivery }
import ./fixes

pub fn entry(name: Str, size: Int = 1, kind: system.FileKind = :file) -> io.Entry {
  modified = system.FileTime { seconds: 0, subsecond_nanos: 0 }
  io.Entry { name, stat: system.Stat { kind, size, modified, device: 1, inode: 1 } }
}

pub fn delivery_of(name: Str, pictures: [Int]) -> Delivery {
  Delivery(name, pictures.map(number => entry("f{number}.dpx")))
}

// A batch's name, the pictures that arrived, and its fixes.txt.
pub data Batch { name: Text, pictures: List<Int> = [], text: Text }

pub fn assemble(original: [Int], batches: [Batch]) -> Assembly {
  var assembly = Assembly(delivery_of("scan", original))
  for batch in batches {
    assembly = assembly.with_batch(delivery_of(batch.name, batch.pictures), fixes.parse(batch.text))
  }

  assembly
}

pub fn segments_of(assembly: Assembly) -> List<Segment> { assembly.segments(assembly.settled()) }
