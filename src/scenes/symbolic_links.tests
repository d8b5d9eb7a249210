// A rebuild follows no symbolic link, whether it's at --out or inside the old reel.
import file_details
import io
import server/scenarios { main_host, run_command, write_file }
import /src/main { expect_not_made, names_in, tree_of, with_film, with_old_reel }

test "a file or a symbolic link is never overwritten" with scenarios {
  with_old_reel(() => {
    write_file("film.1.dpx", "mine")
    write_file("latest/film.1.dpx", "mine")
    main_host().run_function(() => {
      io.make_folders("links")
      file_details.make_symlink("../reel", "links/latest")
      file_details.make_symlink("../scan/film.1.dpx", "links/film.1.dpx")
      file_details.make_symlink("nowhere", "dangling")
    })

    before = tree_of(".")
    for out in [
      "film.1.dpx", "links", "links/latest", "links/latest/", "links/latest/.", "dangling",
    ] {
      result = run_command("scan recut -o {out} --overwrite")
      expect result.exit_code == 3 and result == run_command("scan recut -o {out}")
      expect tree_of(".") == before
    }
  })
}

test "a link in the old reel goes, and what it leads to stays" with scenarios {
  with_old_reel(() => {
    main_host().run_function(() => file_details.make_symlink("../scan", "reel/source"))
    before = tree_of("scan")
    expect run_command("scan -o reel --overwrite").exit_code == 0
    expect tree_of("scan") == before and tree_of("reel") == before
  })
}

// reel is a symbolic link to an earlier reel of the same name, which has a killed run's draft.
fn with_linked_reel(scene: fn()) {
  with_film(() => {
    main_host().run_function(() => io.make_folders("store"))
    expect run_command("scan -o store/reel").exit_code == 0
    main_host().run_function(() => {
      io.make_folders("store/.reel.reel-partial")
      file_details.make_symlink("store/reel", "reel")
    })

    scene()
  })
}

test "a symbolic link isn't overwritten as NAME/." with scenarios {
  with_linked_reel(() => {
    before = tree_of(".")
    expect_not_made("scan recut --overwrite", "reel/.", "it already exists, and isn't this reel")
    expect tree_of(".") == before
  })
}

table Start | text: Str {
  bare      | ""
  dotted    | "./"
  absolute  | "/here/"
  from_scan | "scan/.././"
}

test "however --out is typed, a folder is replaced and a link to it isn't" (
  start: Start,
  is_link: Bool,
  dots: [Bool?; 3],
) with scenarios {
  ending = dots.filter_map(dot => dot).map(dot => if dot { "/." } else { "/" }).join("")
  out = "{start.text}{if is_link { "reel" } else { "store/reel" }}{ending}"
  with_linked_reel(() => {
    before = tree_of(".")
    exit_code = run_command("scan recut -o {out} --overwrite").exit_code
    if is_link {
      expect (exit_code, tree_of(".")) == (3, before)
    } else {
      expect (exit_code, names_in("store")) == (0, "reel")
      expect names_in("store/reel") == "film.1.dpx film.2.dpx film.3.dpx film.4.dpx film.5.dpx"
    }
  })
}
