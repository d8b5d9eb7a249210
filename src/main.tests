// The tests in scenes/ run the real main on a simulated machine, with a file for each subject. This
// file has the film that they share, and the ways to look at the disk.
import io
import server/scenarios { CommandResult, main_host, run_command, write_file }
import ./model { DrawnFilm, Model }

pub fn with_empty_disk(scene: fn()) { scenarios.run(main, autostart: false, scene) }

// Each picture holds its folder's name and its number.
pub fn write_pictures(folder: Str, prefix: Str, numbers: [Int]) {
  for number in numbers {
    write_file("{folder}/{prefix}{number}.dpx", "{folder} {number}")
  }
}

pub fn deliver(name: Str, pictures: [Int], text: Str, prefix: Str = "") {
  write_file("{name}/fixes.txt", text)
  write_pictures(name, prefix, pictures)
}

// The original is scan, which holds film.1.dpx and so on.
pub fn with_scan(frame_count: Size, scene: fn()) {
  with_empty_disk(() => {
    write_pictures("scan", "film.", List.filled_by(frame_count, i => i + 1))
    scene()
  })
}

pub const recut_fixes = "edition original\nremove 3-5\nreplace 7 with 1\n"

// scan has eight frames. recut shortens it to five, and then grade replaces two of those.
pub fn with_film(scene: fn()) {
  with_scan(8, () => {
    deliver("recut", [1], recut_fixes)
    deliver("grade", [1, 2], "edition recut\nreplace 2-3 with 1-2\n")
    scene()
  })
}

// The reel has been made from scan alone, and then played.
pub fn with_old_reel(scene: fn()) {
  with_film(() => {
    expect run_command("scan --out reel --overwrite") == CommandResult { stdout: scan_report }
    write_file("reel/Thumbs.db", "thumbs")
    write_file("reel/cache/index.txt", "cache")
    scene()
  })
}

// Writes the model's deliveries, and gives the scene the arguments that name them.
pub fn with_drawn_film(film: DrawnFilm, allow_gaps: Bool, scene: fn(Model, Str)) {
  model = Model.of(film) else return
  var arguments = model.folders.map(folder => folder.name).join(" ")
  if model.declared is some(frames) { arguments += " --frames {frames}" }
  if allow_gaps { arguments += " --allow-gaps" }

  with_empty_disk(() => {
    for (path, contents) in model.files() { write_file(path, contents) }
    scene(model, arguments)
  })
}

pub const scan_report = """
  FRAMES  SUPPLIED BY  PICTURES
  1-8     scan         1-8

  8 original + 0 inserted - 0 removed = 8 frames

  """

pub const recut_report = """
  FRAMES  SUPPLIED BY   PICTURES
  1-2     scan          1-2
  3       scan          6
  4       recut line 3  1
  5       scan          8

  8 original + 0 inserted - 3 removed = 5 frames

  """

pub const graded_report = """
  FRAMES  SUPPLIED BY   PICTURES
  1       scan          1
  2-3     grade line 2  1-2
  4       recut line 3  1
  5       scan          8

  8 original + 0 inserted - 3 removed = 5 frames

  """

// The simulated machine starts with a folder of its own, named data.
pub fn names_in(folder: Path) -> Text {
  main_host().run_function(() => io.list_names(folder)).join(" ")
}

// `read_file` finds a linked file under only one of its names.
pub fn text_of(path: Str) -> Text {
  main_host().run_function(() => io.Folder.open_to_read(".").read_text(path))
}

pub fn is_same_file(a: Path, b: Path) -> Bool {
  main_host().run_function(() => io.is_same_file(a, b))
}

// Each name below the folder, with its inode.
pub fn tree_of(folder: Path) -> List<(Text, Int)> {
  main_host()
    .run_function(() => io.walk(folder, _ => true).map(entry => (entry.name, entry.stat.inode)))
}

pub fn refusal(message: Str) -> CommandResult {
  CommandResult { exit_code: 2, stderr: "reel: {message}\n" }
}

pub fn expect_not_made(arguments: Str, out: Str, why: Str) {
  result = run_command("{arguments} -o {out}")
  expect (result.exit_code, result.stderr) == (3, "reel: couldn't make {out}: {why}\n")
}

// The reel is that of `scan recut grade`.
pub fn expect_graded_reel() {
  expect names_in("reel") == "film.1.dpx film.2.dpx film.3.dpx film.4.dpx film.5.dpx"
  expect is_same_file("reel/film.1.dpx", "scan/film.1.dpx")
  expect is_same_file("reel/film.2.dpx", "grade/1.dpx")
  expect is_same_file("reel/film.3.dpx", "grade/2.dpx")
  expect is_same_file("reel/film.4.dpx", "recut/1.dpx")
  expect is_same_file("reel/film.5.dpx", "scan/film.8.dpx")
}

// One of three pictures, so that generated names often share one.
pub type PictureId = Int where 0 <= it <= 2

// A run on these small films makes fewer file calls than this.
pub const max_operations = 300
