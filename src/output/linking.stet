// Fills a folder with the planned links, and checks that it holds them.
part of output

fn fill(draft: Path, deliveries: [cli.File], links: [Link]) {
  claim if succeeds {
    holds_exactly(draft, links) returned true and io.sync(draft) returned _
  }

  claim before file_details.make_hard_link(from, at) {
    any link in links {
      link.delivery < deliveries.size
        and from == path_in(deliveries[link.delivery].path(), link.picture.file)
        and at == path_in(draft, link.name)
    }
  }

  for link in links {
    // Linking never waits, and a signal is only noticed at a wait.
    if not tasks.yield_now() { fail NotBuilt.interrupted }

    delivery = deliveries[link.delivery]
    file_details.make_hard_link(
      path_in(delivery.path(), link.picture.file),
      path_in(draft, link.name),
    ) catch e {
      if e.reason is :cross_device { fail NotBuilt.other_disk(delivery.text()) }
      fail NotBuilt.not_linked("{delivery.text()}/{link.picture.file}", e)
    }
  }

  if not holds_exactly(draft, links) { fail NotBuilt.delivery_changed }
  io.sync(draft)
}

fn is_already_made(out: cli.File, links: [Link]) -> Bool {
  claim if succeeds and result { holds_exactly(out.path(), links) returned true }

  io.stat(out.path())?.kind == :folder and holds_exactly(out.path(), links)
}

// Returns true if the folder has just these names, each for the very file that was listed earlier.
// Both lists are in order of name.
fn holds_exactly(folder: Path, links: [Link]) -> Bool {
  claim if succeeds and result {
    any io.list(listed) returned entries {
      listed == folder and entries.size == links.size and every i, link in links {
        entries[i].name == link.name and entries[i].stat == link.picture.stat
      }
    }
  }

  entries = io.list(folder)
  if entries.size != links.size { return false }
  for index, link in links {
    if entries[index].name != link.name or entries[index].stat != link.picture.stat { return false }
  }

  true
}
