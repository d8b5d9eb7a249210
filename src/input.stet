// Reads the delivered folders.
import cli
import io
import ./assembly { Assembly, Refusal }
import ./delivery { BadListing, Delivery }
import ./fixes { BadFixes }
import ./numbers { Range }
import ./paths { last_name }

// A delivery that can't be used, and why.
pub data BadDelivery { message: Text }

// A folder that can't be used where it's named on the command line.
type Misplaced = batch_as_original | repeats(earlier: Text)

Misplaced is Shown {
  fn text(self) -> Text {
    match self {
      :batch_as_original => "has a fixes.txt, so it's a batch. Name the original first"
      :repeats(earlier) => "is the same folder as {earlier}"
    }
  }
}

// The first folder is the original, and the others are the batches in the order they arrived.
pub fn assemble(folders: [cli.File], frames: Range?) -> Assembly {
  require folders.size > 0
  claim if succeeds {
    result.deliveries.size == folders.size
      and (every i, folder in folders { result.deliveries[i].name == last_name(folder.setting()) })
      and (frames is none or frames == result.original)
  }

  // No delivery's fixes.txt is passed over.
  claim if succeeds {
    after io.Folder.open_to_read returned folder {
      io.Folder.read_text(folder, "fixes.txt") returned _
        or io.Folder.exists(folder, "fixes.txt") returned false
    }
  }

  refuse_repeats(folders)
  var assembly = blaming(folders[0], () => read_original(folders[0], frames))
  for done, batch in folders[1..] {
    invariant assembly.deliveries.size == 1 + done
      and (frames is none or frames == assembly.original)

    // Within the closure, this would copy the whole assembly for each batch.
    assembly = read_batch(assembly, batch) catch problem { blaming(batch, () => fail problem) }
  }

  assembly
}

// A link gives a folder a second name, under which its corrections would be made again.
fn refuse_repeats(folders: [cli.File]) {
  var first_names = Map<(Int, Int), Text>()
  for named in folders {
    blaming(named, () => {
      stat = io.stat(named.path()) else return  // That's reported when it's opened.
      identity = (stat.device, stat.inode)
      if first_names.get(identity) is some(earlier) { fail Misplaced.repeats(earlier) }
      first_names[identity] = named.text()
    })
  }
}

fn read_original(named: cli.File, frames: Range?) -> Assembly {
  folder = io.Folder.open_to_read(named.path())
  if folder.exists(fixes.file_name) { fail Misplaced.batch_as_original }
  Assembly(list(named, folder), frames)
}

fn read_batch(take assembly: Assembly, named: cli.File) -> Assembly {
  folder = io.Folder.open_to_read(named.path())
  assembly.with_batch(list(named, folder), fixes.parse(folder.read_text(fixes.file_name)))
}

fn list(named: cli.File, folder: io.Folder) -> Delivery {
  Delivery(last_name(named.setting()), folder.list())
}

// Puts the delivery's name ahead of any problem. A file error has its own path there already.
fn blaming<T: Owned>(
  named: cli.File,
  work: fn() -> T fails io.Error | Misplaced | BadListing | BadFixes | Refusal,
) -> T {
  work() catch problem {
    if problem is io.Error(error) { fail BadDelivery { message: error.unquoted() } }
    fail BadDelivery { message: "{named.text()}: {problem}" }
  }
}
