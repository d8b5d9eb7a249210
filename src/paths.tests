test "a path is split ahead of its last name, however it ends" {
  (path, parent, name): (Setting, Str, Str) = each(
    ("regrade", ".", "regrade"),
    ("in/regrade/", "in", "regrade"),
    ("/in/regrade/.", "/in", "regrade"),
    ("./in//./regrade/./", "./in", "regrade"),
    ("/regrade", "/", "regrade"),
    ("in/..", "in/../..", ".."),
  )
  expect (parent_of(path).display(), last_name(path)) == (parent, name)
}

test "a path with no name in it stands for its own name" {
  path: Setting = each(".", "./", "/", "/.")
  expect last_name(path) == path
}
