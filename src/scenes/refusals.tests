// The command lines and deliveries that are refused with exit code 2.
import file_details
import io
import server/scenarios { main_host, run_command, write_file }
import /src/main { deliver, recut_fixes, refusal, tree_of, with_film, with_scan }

test "--overwrite needs --out" with scenarios {
  with_film(() => {
    expect run_command("scan --overwrite") == refusal("--overwrite needs --out (see --help)")
  })
}

test "a refusal names the delivery at fault" with scenarios {
  with_film(() => {
    write_file("notes/credits.txt", "credits")
    expect run_command("gone") == refusal("gone: no such file or folder")
    expect run_command("notes")
      == refusal("notes: has no numbered pictures, such as scan.000123.dpx")
    expect run_command("scan notes") == refusal("notes/fixes.txt: no such file or folder")
    expect run_command("scan grade recut")
      == refusal("grade: was made for recut, but no delivery before it has that name")

    deliver("dust", [], "edition scan\nremove 9")
    expect run_command("scan dust") == refusal("dust: line 2: that edition only has frames 1-8")
    deliver("dust", [], "edition scan\nremove 8-7")
    expect run_command("scan dust").stderr.starts_with("reel: dust: line 2: expected a frame")
    write_file("scan/film.08.dpx", "again")
    expect run_command("scan")
      == refusal("scan: the files film.08.dpx and film.8.dpx have the same number")
  })
}

test "a batch is refused if its sender's copy had another length" with scenarios {
  with_scan(8, () => {
    deliver("trim", [], "edition original\nnumbered 1-5\nremove 4\n")
    expect run_command("scan trim")
      == refusal("trim: was made for an edition of 5 frames, but that edition has 8")
  })
}

test "a batch doesn't pass for the original" with scenarios {
  options = each("", "--out new", "--out reel --overwrite")
  with_scan(8, () => {
    deliver("recut", [1], recut_fixes, prefix: "film.")
    expect run_command("scan --out reel").exit_code == 0
    before = tree_of(".")
    expect run_command("recut {options}")
      == refusal("recut: has a fixes.txt, so it's a batch. Name the original first")
    expect tree_of(".") == before
  })
}

test "a batch isn't applied again under a link's name" with scenarios {
  with_film(() => {
    main_host().run_function(() => file_details.make_symlink("recut", "latest"))
    expect run_command("scan recut latest") == refusal("latest: is the same folder as recut")
  })
}

table Spelling | path: Str       | batch: Str {
  plain        | "in/cut"        | "cut"
  slashed      | "./in/cut/"     | "cut"
  linked       | "latest"        | "cut"
  from_below   | "in/cut/sub/.." | "cut"
  other        | "title"         | "title"
  other_linked | "in/opening"    | "title"
}

test "however the batches are spelled, each inserts once" (drawn: [Spelling?; 3]) with scenarios {
  named = drawn.filter_map(spelling => spelling)
  with_scan(3, () => {
    deliver("in/cut", [1], "edition original\nremove 1\ninsert 1 after 3")
    deliver("title", [1], "edition original\ninsert 1 before 2")
    main_host().run_function(() => {
      io.make_folders("in/cut/sub")
      file_details.make_symlink("in/cut", "latest")
      file_details.make_symlink("../title", "in/opening")
    })

    result = run_command("scan " + named.map(spelling => spelling.path).join(" "))
    if Set.of(named.map(spelling => Text(spelling.batch))).size < named.size {
      expect (result.exit_code, result.stdout) == (2, "")
    } else {
      expect result.exit_code == 0 and result.stdout.contains("+ {named.size} inserted")
    }
  })
}
