// Splits a path from the command line into a folder and the last name in it.
import system { Setting }

// Returns "regrade" for "in/regrade/". A path with no name in it, such as "./", is returned whole.
pub fn last_name(path: Setting) -> Text {
  names = plain(path).split_settings("/")
  name = names[names.size - 1]
  if is_name(name) { "{name}" } else { "{path}" }
}

// Returns the folder that has that name. For NAME/. that isn't NAME/./.., which is somewhere else
// if NAME is a symbolic link.
pub fn parent_of(path: Setting) -> Path { "{plain(path).parent_folder()}" }

// Drops each extra slash and each ".", except at the start.
fn plain(path: Setting) -> Setting {
  pieces = path.split_settings("/")
  var joined: Setting = if pieces[0] == "" { "/" } else { pieces[0] }
  for piece in pieces[1..] {
    if is_name(piece) { joined = joined.join_path(piece) }
  }

  joined
}

fn is_name(piece: Str) -> Bool { piece != "" and piece != "." }
