// After a kill, a power cut or a disk error, the reel is whole, and the command can be run again.
import file_details
import io
import server/scenarios { CommandResult, check_all_or_nothing, main_host, run_command, write_file }
import /src/main { expect_graded_reel, graded_report, names_in, tree_of, with_film }

// The fake disk lists a linked file under any one of its names, and a restart may change which. So
// the linked files are left out of its comparison, and the state is read by reporting on the reel
// and the deliveries. The tests that begin "whatever fails" check the files themselves.
fn expect_all_or_nothing(options: Str) {
  check_all_or_nothing(
    "scan recut grade {options}",
    reads: ["reel", "scan recut grade"],
    ignored_files: [
      ".reel.reel-partial", "reel", "scan/film.1.dpx", "grade/1.dpx", "grade/2.dpx", "recut/1.dpx",
      "scan/film.8.dpx",
    ],
  )
}

test "after a kill, a power cut or a disk error, the reel is whole or absent" with scenarios {
  with_film(() => expect_all_or_nothing("-o reel"))
}

test "after a kill, a power cut or a disk error, the old reel or the new one is whole"
    with scenarios {
  with_film(() => {
    for name in ["film.0.dpx", "film.1.dpx", "cache/index.txt"] { write_file("reel/{name}", "old") }
    main_host().run_function(() => {
      io.make_folders("kept")
      for name in ["film.0.dpx", "film.1.dpx"] {
        file_details.make_hard_link("reel/{name}", "kept/{name}")
      }
    })

    expect_all_or_nothing("-o reel --overwrite")
  })
}

test "whatever fails, each name in the reel links to its own picture" with scenarios {
  with_film(() => {
    var exit_code = 1
    simulate(() => {
      exit_code = run_command("scan recut grade -o reel").exit_code
    })

    if exit_code == 0 or main_host().run_function(() => io.exists("reel")) { expect_graded_reel() }

    expect run_command("scan recut grade -o reel") == CommandResult { stdout: graded_report }
    scenarios.power_loss()
    expect_graded_reel()
    expect names_in(".") == "data grade recut reel scan"
    expect main_host().run_function(() => io.read_text("scan/film.8.dpx")) == "scan 8"
  })
}

test "whatever fails, a rebuild mixes no files, and running it again leaves no backup"
    with scenarios {
  rebuild = "scan recut grade -o reel --overwrite"
  with_film(() => {
    expect run_command("scan -o reel").exit_code == 0
    write_file("reel/cache/index.txt", "cache")
    before = tree_of("reel")
    var exit_code = 1
    simulate(() => { exit_code = run_command(rebuild).exit_code })

    scenarios.power_loss()
    if exit_code == 0 or tree_of("reel") != before { expect_graded_reel() }

    expect run_command(rebuild) == CommandResult { stdout: graded_report }
    scenarios.power_loss()
    expect_graded_reel()
    expect names_in(".") == "data grade recut reel scan"
  })
}
