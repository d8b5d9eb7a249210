// Tells whether a file has a hard link outside a folder. Its number of links doesn't say, since a
// reel may use a picture more than once, and then its other names may all be in that folder.
import unix { Metadata }

pub type LinkCounts {
  unseen: Map<(Int, Int), Int> = Map(),  // by device and inode
}

pub fn LinkCounts.new() -> LinkCounts { LinkCounts {} }

// Call this once for each of the file's names in the folder.
pub fn LinkCounts.add(edit self, file: Metadata) {
  @unseen.get_or_insert((file.device, file.inode), file.links) -= 1
}

// Returns true once every one of the file's names has been added.
pub fn LinkCounts.has_all_names(self, device: Int, inode: Int) -> Bool {
  @unseen.get((device, inode)) is some(count) and count <= 0
}
