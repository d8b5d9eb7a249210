// The folders that a run works with, and how each is named.
part of output

const draft_suffix = ".reel-partial"
const swap_name = "swap.reel-partial"

type Place =
  | parent  // holds the reel and its draft
  | reel    // is --out
  | draft   // is .NAME.reel-partial, where a new reel is linked
  | swap    // is inside the draft. A rebuild is linked here, and the swap puts the old reel here

// --out, and its parent folder, which is open.
type Site { out: cli.File, parent: io.Folder }

// Returns the name that the parent folder's methods take.
fn Site.name_of(self, place: Place) -> Text {
  match place {
    :parent => ""
    :reel => last_name(@out.setting())
    :draft => draft_name(@out)
    :swap => "{draft_name(@out)}/{swap_name}"
  }
}

fn path_of(out: cli.File, place: Place) -> Path {
  parent = parent_of(out.setting())
  match place {
    :parent => parent
    :reel => out.path()
    :draft => path_in(parent, draft_name(out))
    :swap => path_in(path_in(parent, draft_name(out)), swap_name)
  }
}

fn draft_name(out: cli.File) -> Text { ".{last_name(out.setting())}{draft_suffix}" }

fn path_in(folder: Path, name: Str) -> Path { "{folder}/{name}" }
