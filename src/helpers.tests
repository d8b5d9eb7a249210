import io
import system

pub fn entry(name: Str, size: Int = 1, kind: system.FileKind = :file) -> io.Entry {
  modified = system.FileTime { seconds: 0, subsecond_nanos: 0 }
  io.Entry { name, stat: system.Stat { kind, size, modified, device: 1, inode: 1 } }
}
