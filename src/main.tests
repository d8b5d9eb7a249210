// These tests run the real main on a simulated machine.
import io
import sim
import server/scenarios {
  CommandResult, check_concurrent, main_host, remove_file, run_command, start_command, write_file,
}
import ./model { DrawnFilm, Model, main_lines }

pub fn with_empty_disk(scene: fn()) { scenarios.run(main, autostart: false, scene) }

// Each picture holds its folder's name and its number.
pub fn write_pictures(folder: Str, prefix: Str, numbers: [Int]) {
  for number in numbers {
    write_file("{folder}/{prefix}{number}.dpx", "{folder} {number}")
  }
}

pub fn deliver(name: Str, pictures: [Int], text: Str, prefix: Str = "") {
  write_file("{name}/fixes.txt", text)
  write_pictures(name, prefix, pictures)
}

// The original is scan, which holds film.1.dpx and so on.
pub fn with_scan(frame_count: Size, scene: fn()) {
  with_empty_disk(() => {
    write_pictures("scan", "film.", List.filled_by(frame_count, i => i + 1))
    scene()
  })
}

pub const recut_fixes = "edition original\nremove 3-5\nreplace 7 with 1\n"

// scan has eight frames. recut shortens it to five, and then grade replaces two of those.
pub fn with_film(scene: fn()) {
  with_scan(8, () => {
    deliver("recut", [1], recut_fixes)
    deliver("grade", [1, 2], "edition recut\nreplace 2-3 with 1-2\n")
    scene()
  })
}

// The reel has been made from scan alone, and then played.
pub fn with_old_reel(scene: fn()) {
  with_film(() => {
    expect run_command("scan --out reel --overwrite") == CommandResult { stdout: scan_report }
    write_file("reel/Thumbs.db", "thumbs")
    write_file("reel/cache/index.txt", "cache")
    scene()
  })
}

pub const scan_report = """
  FRAMES  SUPPLIED BY  PICTURES
  1-8     scan         1-8

  8 original + 0 inserted - 0 removed = 8 frames

  """

pub const recut_report = """
  FRAMES  SUPPLIED BY   PICTURES
  1-2     scan          1-2
  3       scan          6
  4       recut line 3  1
  5       scan          8

  8 original + 0 inserted - 3 removed = 5 frames

  """

pub const graded_report = """
  FRAMES  SUPPLIED BY   PICTURES
  1       scan          1
  2-3     grade line 2  1-2
  4       recut line 3  1
  5       scan          8

  8 original + 0 inserted - 3 removed = 5 frames

  """

// The simulated machine starts with a folder of its own, named data.
pub fn names_in(folder: Path) -> Text {
  main_host().run_function(() => io.list_names(folder)).join(" ")
}

// `read_file` finds a linked file under only one of its names.
pub fn text_of(path: Str) -> Text {
  main_host().run_function(() => io.Folder.open_to_read(".").read_text(path))
}

pub fn is_same_file(a: Path, b: Path) -> Bool {
  main_host().run_function(() => io.is_same_file(a, b))
}

// Each name below the folder, with its inode.
pub fn tree_of(folder: Path) -> List<(Text, Int)> {
  main_host()
    .run_function(() => io.walk(folder, _ => true).map(entry => (entry.name, entry.stat.inode)))
}

pub fn refusal(message: Str) -> CommandResult {
  CommandResult { exit_code: 2, stderr: "reel: {message}\n" }
}

pub fn expect_not_made(arguments: Str, out: Str, why: Str) {
  result = run_command("{arguments} -o {out}")
  expect (result.exit_code, result.stderr) == (3, "reel: couldn't make {out}: {why}\n")
}

// The reel is that of `scan recut grade`.
pub fn expect_graded_reel() {
  expect names_in("reel") == "film.1.dpx film.2.dpx film.3.dpx film.4.dpx film.5.dpx"
  expect is_same_file("reel/film.1.dpx", "scan/film.1.dpx")
  expect is_same_file("reel/film.2.dpx", "grade/1.dpx")
  expect is_same_file("reel/film.3.dpx", "grade/2.dpx")
  expect is_same_file("reel/film.4.dpx", "recut/1.dpx")
  expect is_same_file("reel/film.5.dpx", "scan/film.8.dpx")
}

// One of three pictures, so that generated names often share one.
pub type PictureId = Int where 0 <= it <= 2

// A run on these small films makes fewer file calls than this.
pub const max_operations = 300

test "the reel is named as the original is, however the batches' files are" with scenarios {
  prefix = each("s.", "")
  with_empty_disk(() => {
    for number in ["08", "09", "10"] { write_file("scan/{prefix}{number}.dpx", "scan {number}") }
    deliver("in/cut", [1], "edition original\nremove 8\ninsert 1 after 10")
    deliver("dust", [], "edition cut\nreplace 9 with 500")
    write_file("dust/d500.DPX", "dust 500")
    stdout = """
      FRAMES  SUPPLIED BY  PICTURES
      8       scan         9
      9       dust line 2  500
      10      cut line 3   1

      3 original + 1 inserted - 1 removed = 3 frames

      """
    expect run_command("scan in/cut/ dust --out reel") == CommandResult { stdout }
    expect names_in("reel") == "{prefix}08.dpx {prefix}09.dpx {prefix}10.dpx"
    expect is_same_file("reel/{prefix}08.dpx", "scan/{prefix}09.dpx")
    expect is_same_file("reel/{prefix}09.dpx", "dust/d500.DPX")
    expect is_same_file("reel/{prefix}10.dpx", "in/cut/1.dpx")
  })
}

test "makes a folder of hard links, and can be run again" with scenarios {
  out = each("reel", "reel/", "./reel", "/here/reel")
  with_film(() => {
    for _ in 0..2 {
      expect run_command("scan recut grade --out {out}") == CommandResult { stdout: graded_report }
      expect names_in(".") == "data grade recut reel scan"
      expect_graded_reel()
    }
  })
}

test "a reel with a gap is made only on request, and keeps the gap" with scenarios {
  with_scan(3, () => {
    write_file("scan/film.2.dpx", "")
    expect run_command("scan -o reel").exit_code == 1
    expect names_in(".") == "data scan"
    expect run_command("scan -o reel --allow-gaps").exit_code == 1
    expect names_in("reel") == "film.1.dpx film.3.dpx"
  })
}

// Writes the model's deliveries, and gives the scene the arguments that name them.
fn with_drawn_film(film: DrawnFilm, allow_gaps: Bool, scene: fn(Model, Str)) {
  model = Model.of(film) else return
  var arguments = model.folders.map(folder => folder.name).join(" ")
  if model.declared is some(frames) { arguments += " --frames {frames}" }
  if allow_gaps { arguments += " --allow-gaps" }

  with_empty_disk(() => {
    for (path, contents) in model.files() { write_file(path, contents) }
    scene(model, arguments)
  })
}

test "the folder, the report and the exit code match the model" (film: DrawnFilm, allow_gaps: Bool)
    with scenarios {
  with_drawn_film(film, allow_gaps, (model, arguments) => {
    result = run_command("{arguments} -o reel")
    expect main_lines(result.stdout) == model.report()
    expect result.exit_code == if model.missing_count() == 0 { 0 } else { 1 }
    for (path, contents) in model.files() { expect text_of(path) == contents }

    if model.missing_count() > 0 and not allow_gaps {
      expect not names_in(".").contains("reel")
    } else {
      expect names_in("reel") == model.links().map(link => link.0).join(" ")
      for (name, picture) in model.links() { expect text_of("reel/{name}") == picture }
    }
  })
}

test "a rebuilt folder holds just what a new one would" (film: DrawnFilm, allow_gaps: Bool)
    with scenarios {
  with_drawn_film(film, allow_gaps, (model, arguments) => {
    _ = run_command("{model.folders[0].name} -o reel --allow-gaps")
    before = tree_of("reel")
    fresh = run_command("{arguments} -o fresh")
    rebuilt = run_command("{arguments} -o reel --overwrite")
    expect rebuilt == CommandResult { ..fresh, stderr: fresh.stderr.replace("fresh", "reel") }
    expect tree_of("reel")
      == if model.missing_count() > 0 and not allow_gaps { before } else { tree_of("fresh") }
  })
}

test "leaves alone whatever has the name already" with scenarios {
  with_film(() => {
    expect run_command("scan -o reel").exit_code == 0
    for out in ["reel", "grade", ".", "grade/fixes.txt"] {
      expect_not_made("scan recut", out, "it already exists, and isn't this reel")
    }

    expect text_of("reel/film.8.dpx") == "scan 8"
  })
}

table Rival | arguments: Str {
  plain     | "scan -o reel"
  cut       | "scan recut -o reel"
  elsewhere | "scan recut -o other"
  overwrite | "scan recut grade -o reel --overwrite"
}

test "two runs at once act as if one came after the other" (first: Rival, second: Rival)
    with scenarios {
  with_film(() => check_concurrent(first.arguments, second.arguments))
}

test "a picture that changes after it was listed isn't put in the reel" with scenarios {
  with_film(() => {
    var lock: io.Lock? = main_host().run_function(() => io.lock("./"))
    process = start_command("scan -o reel")
    scenarios.wait_for(5s, () => process.stdout() != "")
    write_file("scan/film.2.dpx", "")
    main_host().run_function(() => { _ = lock.take() })
    expect process.wait_for_exit(1m) == 3
    expect process.stderr().contains("a picture changed while it was being linked")
    expect names_in(".") == "data grade recut scan"
  })
}

test "a reel is rebuilt as each batch arrives, but with a gap only on request" with scenarios {
  with_old_reel(() => {
    expect run_command("scan recut --out reel --overwrite")
      == CommandResult { stdout: recut_report }
    expect names_in("reel") == "film.1.dpx film.2.dpx film.3.dpx film.4.dpx film.5.dpx"

    remove_file("grade/1.dpx")
    stdout = """
      FRAMES  SUPPLIED BY   PICTURES
      1       scan          1
      2       grade line 2  1         MISSING
      3       grade line 2  2
      4       recut line 3  1
      5       scan          8

      Missing:
        2 of the reel, which is 1 of grade line 2

      8 original + 0 inserted - 3 removed = 5 frames

      """
    not_made = "reel: 1 frame is missing, so reel wasn't made (see --allow-gaps)\n"
    expect run_command("scan recut grade --out reel --overwrite")
      == CommandResult { exit_code: 1, stdout, stderr: not_made }
    expect run_command("scan recut --out reel") == CommandResult { stdout: recut_report }

    stderr = "reel: 1 frame is missing\n"
    expect run_command("scan recut grade --out reel --overwrite --allow-gaps")
      == CommandResult { exit_code: 1, stdout, stderr }
    read_back = """
      FRAMES  SUPPLIED BY  PICTURES
      1       reel         1
      2       reel         2         MISSING
      3-5     reel         3-5

      Missing:
        2 of the reel, which is 2 of reel

      5 original + 0 inserted - 0 removed = 5 frames

      """
    expect run_command("reel") == CommandResult { exit_code: 1, stdout: read_back, stderr }
    expect names_in(".") == "data grade recut reel scan"
  })
}

test "the old reel stays without --overwrite, or if the input is refused" with scenarios {
  with_old_reel(() => {
    before = tree_of("reel")
    expect_not_made("scan recut", "reel", "it already exists, and isn't this reel")
    expect run_command("scan grade -o reel --overwrite").exit_code == 2
    expect tree_of("reel") == before
  })
}

test "a folder that's already this reel isn't replaced" with scenarios {
  with_film(() => {
    expect run_command("scan -o reel").exit_code == 0
    before = tree_of(".")
    expect run_command("scan -o reel --overwrite") == CommandResult { stdout: scan_report }
    expect tree_of(".") == before
  })
}

test "an empty folder is an earlier reel, and so is one with any picture of the film"
    with scenarios {
  picture = each("", "film.9.dpx", "film.0001.TIFF")
  out = each("reel", "reel/", "./reel/.", "/here/reel")
  with_film(() => {
    main_host().run_function(() => io.make_folders("reel"))
    if picture != "" { write_file("reel/{picture}", "") }
    expect run_command("scan -o {out} --overwrite") == CommandResult { stdout: scan_report }
    expect tree_of("reel") == tree_of("scan")
    expect names_in(".") == "data grade recut reel scan"
  })
}

test "a folder that takes the old reel's name while links are being made stays" with scenarios {
  operation = each(1..=max_operations)
  with_old_reel(() => {
    (result, intruded) = sim.pause_at_file_operation(
      operation,
      1m,
      () => run_command("scan -o reel --overwrite"),
      _ => main_host().run_function(() => {
        draft: Path = ".reel.reel-partial/swap.reel-partial"
        is_linking =
          io.exists("reel/Thumbs.db") and io.exists(draft) and not io.exists("{draft}/film.8.dpx")
        if not is_linking { return false }

        io.rename("reel", "kept")
        io.make_folders("reel/stills")
        true
      }),
    )

    if operation == max_operations { expect intruded is none }  // So no operation was left out.
    expect (result.exit_code, names_in("reel"))
      == if intruded == true { (3, "stills") } else { (0, names_in("scan")) }
  })
}
