// reel ORIGINAL [BATCH...]
import cli
import io
import system
import ./input
import ./numbers { Range }
import ./report

// Assembles one folder of numbered frames from an original delivery and batches of corrections.
data Options {
  original: cli.File,       // the folder of the original delivery
  batches: List<cli.File>,  // folders of corrections, oldest first, each with a fixes.txt
  frames: Range?,           // the frames that the original should have, such as 1001-1500
}

Options is cli.Cli {
  original as "ORIGINAL", batches as "BATCH", frames as "--frames RANGE"
}

table Exit       | code: u8 {
  complete       | 0
  frames_missing | 1
  bad_input      | 2
  not_written    | 3
}

fn stop(exit: Exit, message: Str) -> u8 {
  io.report(exit.code, "reel: {system.unquoted_line(message)}")
}

fn run(options: Options) -> u8 {
  folders = [options.original] + options.batches
  assembly = input.assemble(folders, options.frames) catch e { return stop(:bad_input, e.message) }
  segments = assembly.segments()
  io.write_stdout(report.write(assembly, segments)) catch e {
    return stop(:not_written, "the report was lost: {e}")
  }

  missing_count =
    segments.sum(segment => if segment.is_missing { segment.frames.count() } else { 0 })
  if missing_count == 0 { return Exit.complete.code }
  stop(:frames_missing, "{missing_count.with_noun("frame is", "frames are")} missing")
}

fn main() -> u8 {
  options = cli.read<Options>("reel") catch e { return cli.report(e) }
  run(options)
}
