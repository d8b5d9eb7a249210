// reel ORIGINAL [BATCH...] [--out FOLDER [--overwrite]]
import cli
import io
import system
import ./assembly { lost_count }
import ./input
import ./links
import ./numbers { Range }
import ./output
import ./report

// Only output.build changes anything on the disk, and its own claims say what.
claim never uses files except [files.read, io.Folder.open_to_read, output.build]

// A signal that's caught isn't noticed until the next wait, and only a draft is worth that delay.
claim never uses Signals except [output.build]

// Assembles one folder of numbered frames from an original delivery and batches of corrections.
data Options {
  original: cli.File,  // the folder of the original delivery
  batches: List<cli.File>,  // folders of corrections, oldest first, each with a fixes.txt
  out: cli.File?,  // the folder to make. Without it, only the report is printed
  overwrite: Bool,  // if the folder is an earlier reel, replace it and all that's in it
  allow_gaps: Bool,  // make the folder even if frames are missing, leaving their numbers vacant
  frames: Range?,  // the frames that the original should have, such as 1001-1500
} where out is not none or not overwrite, "--overwrite needs --out"

Options is cli.Cli {
  original as "ORIGINAL", batches as "BATCH", out as "-o --out FOLDER", frames as "--frames RANGE"
}

table Exit       | code: u8 {
  complete       | 0
  frames_missing | 1
  bad_input      | 2
  not_written    | 3
}

fn stop(exit: Exit, message: Str) -> u8 {
  io.report(exit.code, "reel: {system.unquoted_line(message)}")
}

fn run(options: Options) -> u8 {
  claim if options.out is none { output.build never called }

  // One assembly is made, of the folders in the order they were named, and is what's reported on.
  claim input.assemble.calls.size <= 1
  claim before input.assemble(folders, frames) {
    folders == [options.original] + options.batches and frames == options.frames
  }

  claim before report.write(assembly, _, _) { input.assemble returned assembly }
  claim before io.write_stdout(text) {
    any report.write returned written { text == written.bytes }
  }

  // The folder is that assembly's. It's made only after the report, and has gaps only on request.
  claim before output.build(out, folders, planned, _) {
    out == options.out
      and io.write_stdout returned _
      and any input.assemble(named, _) returned assembly {
        folders == named
          and links.is_plan_of(planned, assembly)
          and (options.allow_gaps or lost_count(assembly) == 0)
      }
  }

  // A folder is replaced only on request, and it's the original's prefix that marks it as a reel.
  claim before output.build(_, _, _, if_taken) {
    any input.assemble returned assembly {
      match if_taken {
        :refuse => not options.overwrite
        :replace_reel(prefix) =>
          options.overwrite and assembly.deliveries.first()?.naming?.prefix == prefix
      }
    }
  }

  // Unless reading or writing failed, the exit code says whether frames are missing, and a reel
  // that may be made has been.
  claim if input.assemble failed {
    result == 2
  } else if io.write_stdout failed or output.build failed {
    result == 3
  } else {
    io.write_stdout returned _ and any input.assemble returned assembly {
      result == (if lost_count(assembly) == 0 { 0 } else { 1 })
        and (options.out is none
          or (result == 1 and not options.allow_gaps)
          or output.build returned _)
    }
  }

  folders = [options.original] + options.batches
  assembly = input.assemble(folders, options.frames) catch e { return stop(:bad_input, e.message) }
  settled = assembly.settled()
  segments = assembly.segments(settled)
  io.write_stdout(report.write(assembly, settled, segments)) catch e {
    return stop(:not_written, "the report was lost: {e}")
  }

  missing_count = assembly.count_missing(segments)
  missing = "{missing_count.with_noun("frame is", "frames are")} missing"
  if options.out is some(out) {
    if missing_count > 0 and not options.allow_gaps {
      return stop(:frames_missing, "{missing}, so {out.text()} wasn't made (see --allow-gaps)")
    }

    if_taken: output.IfTaken = if options.overwrite {
      :replace_reel(links.naming_of(assembly, 0).prefix)
    } else {
      :refuse
    }

    output.build(out, folders, links.plan(assembly, segments), if_taken) catch e {
      if e is output.LateFailure(late) { return stop(:not_written, late.message(out)) }
      return stop(:not_written, "couldn't make {out.text()}: {e}")
    }
  }

  if missing_count > 0 { stop(:frames_missing, missing) } else { Exit.complete.code }
}

fn main() -> u8 {
  options = cli.read<Options>("reel") catch e { return cli.report(e) }
  run(options)
}
