// Reads the delivered folders.
import cli
import io
import ./assembly { Assembly, Refusal }
import ./delivery { BadListing, Delivery }
import ./fixes { BadFixes }
import ./numbers { Range }

// A delivery that can't be used, and why.
pub data BadDelivery { message: Text }

// The first folder is the original, and the others are the batches in the order they arrived.
pub fn assemble(folders: [cli.File], frames: Range?) -> Assembly {
  require folders.size > 0
  claim if succeeds {
    result.deliveries.size == folders.size
      and (every i, folder in folders { result.deliveries[i].name == last_name(folder.text()) })
      and (frames is none or frames == result.original)
  }

  // No delivery's fixes.txt is passed over.
  claim if succeeds {
    after io.Folder.open_to_read returned folder {
      io.Folder.read_text(folder, "fixes.txt") returned _
        or io.Folder.exists(folder, "fixes.txt") returned false
    }
  }

  refuse_repeats(folders)
  var assembly = blaming(folders[0], () => {
    folder = open(folders[0])
    if folder.exists(fixes.file_name) { fail BadListing.not_original }
    Assembly(list(folders[0], folder), frames)
  })

  for done, batch in folders[1..] {
    invariant assembly.deliveries.size == 1 + done
      and (frames is none or frames == assembly.original)

    (listed, parsed) = blaming(batch, () => {
      folder = open(batch)
      (list(batch, folder), fixes.parse(folder.read_text(fixes.file_name)))
    })

    // Within a closure, this would copy the whole assembly for each batch.
    assembly = assembly.with_batch(listed, parsed) catch problem {
      fail BadDelivery { message: "{batch.text()}: {problem}" }
    }
  }

  assembly
}

// A link gives a folder a second name, under which its corrections would be made again.
fn refuse_repeats(folders: [cli.File]) {
  var first_names = Map<(Int, Int), Text>()
  for named in folders {
    found = io.stat(named.path()) catch e { fail BadDelivery { message: e.unquoted() } }
    stat = found else continue  // That's reported when it's opened.
    identity = (stat.device, stat.inode)
    if first_names.get(identity) is some(earlier) {
      fail BadDelivery { message: "{named.text()}: is the same folder as {earlier}" }
    }

    first_names[identity] = named.text()
  }
}

fn open(named: cli.File) -> io.Folder { io.Folder.open_to_read(named.path()) }

fn list(named: cli.File, folder: io.Folder) -> Delivery {
  Delivery(last_name(named.text()), folder.list())
}

// Returns "regrade" for "in/regrade/".
pub fn last_name(path: Str) -> Str {
  path.split('/').filter(name => name != "" and name != ".").last() else path
}

fn blaming<T: Owned>(
  named: cli.File,
  work: fn() -> T fails io.Error | BadListing | BadFixes | Refusal,
) -> T {
  work() catch e {
    fail BadDelivery {
      message: match e {
        io.Error(error) => error.unquoted()
        BadListing(problem) => "{named.text()}: {problem}"
        BadFixes(problem) => "{named.text()}: {problem}"
        Refusal(problem) => "{named.text()}: {problem}"
      },
    }
  }
}

expect last_name(each("regrade", "in/regrade/", "/in/regrade/.")) == "regrade"
