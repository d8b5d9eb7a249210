// Something else changes the disk while a run is under way.
import io
import sim
import server/scenarios { check_concurrent, main_host, run_command, start_command, write_file }
import /src/main { max_operations, names_in, with_film, with_old_reel }

table Rival | arguments: Str {
  plain     | "scan -o reel"
  cut       | "scan recut -o reel"
  elsewhere | "scan recut -o other"
  overwrite | "scan recut grade -o reel --overwrite"
}

test "two runs at once act as if one came after the other" (first: Rival, second: Rival)
    with scenarios {
  with_film(() => check_concurrent(first.arguments, second.arguments))
}

test "a picture that changes after it was listed isn't put in the reel" with scenarios {
  with_film(() => {
    var lock: io.Lock? = main_host().run_function(() => io.lock("./"))
    process = start_command("scan -o reel")
    scenarios.wait_for(5s, () => process.stdout() != "")
    write_file("scan/film.2.dpx", "")
    main_host().run_function(() => { _ = lock.take() })
    expect process.wait_for_exit(1m) == 3
    expect process.stderr().contains("a picture changed while it was being linked")
    expect names_in(".") == "data grade recut scan"
  })
}

test "a folder that takes the old reel's name while links are being made stays" with scenarios {
  operation = each(1..=max_operations)
  with_old_reel(() => {
    (result, intruded) = sim.pause_at_file_operation(
      operation,
      1m,
      () => run_command("scan -o reel --overwrite"),
      _ => main_host().run_function(() => {
        draft: Path = ".reel.reel-partial/swap.reel-partial"
        is_linking =
          io.exists("reel/Thumbs.db") and io.exists(draft) and not io.exists("{draft}/film.8.dpx")
        if not is_linking { return false }

        io.rename("reel", "kept")
        io.make_folders("reel/stills")
        true
      }),
    )

    if operation == max_operations { expect intruded is none }  // So no operation was left out.
    expect (result.exit_code, names_in("reel"))
      == if intruded == true { (3, "stills") } else { (0, names_in("scan")) }
  })
}
