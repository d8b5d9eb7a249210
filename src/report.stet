// Writes the report on an assembly.
import printf
import unicode
import ./assembly {
  Assembly, Segment, final_count, inserted_count, is_reel_of, is_settled, removed_count,
}
import ./leftovers
import ./links
import ./numbers { parse_range, size_of }
import ./overlaps
import ./timeline { Step, Timeline }

pub fn write(assembly: Assembly, settled: Timeline, segments: [Segment]) -> Text {
  proved require is_settled(settled, assembly) and is_reel_of(segments, assembly)
  claim result.starts_with(unicode.format_table(source_rows(assembly, segments), []))
  claim result.ends_with(count(assembly))

  [
    unicode.format_table(source_rows(assembly, segments), []),
    section("Withdrawn", withdrawn(assembly)),
    section("Superseded", superseded(assembly, settled)),
    section("Missing", missing(assembly, segments)),
    section("Missing, but no longer needed", harmless_gaps(assembly, segments)),
    section(
      "Check",
      crossed(assembly)
        + relying(assembly)
        + unused_pictures(assembly)
        + other_formats(assembly, segments),
    ),
    count(assembly),
  ]
    .filter(part => not part.is_empty())
    .join("\n")
}

// Names come from other people's deliveries, so they mustn't be able to forge a line.
fn section(title: Str, lines: [Text]) -> Text {
  if lines.is_empty() { return "" }
  "{title}:\n" + lines.map(line => "  {printf.replace_control_chars(line)}\n").join("")
}

// The row's cells read back as the segment, and it says MISSING just when that is.
spec fn is_row_of(row: [Text], segment: Segment) -> Bool {
  row.size == (if segment.is_missing { 4 } else { 3 })
    and parse_range(row[0]) == segment.frames
    and parse_range(row[2]) == segment.pictures
    and (if segment.is_missing { row[3] == "MISSING" })
}

fn source_rows(assembly: Assembly, segments: [Segment]) -> List<List<Text>> {
  claim result.size == 1 + segments.size
  claim every i, segment in segments {
    is_row_of(result[1 + i], segment) and result[1 + i][1] == name_of(assembly, segment.step)
  }

  var rows: List<List<Text>> = [["FRAMES", "SUPPLIED BY", "PICTURES"]]
  for segment in segments {
    // A range reads back as it's printed.
    proof numbers.a_range_reads_back(segment.frames)
    proof numbers.a_range_reads_back(segment.pictures)
    var row: List<Text> = [
      "{segment.frames}",
      name_of(assembly, segment.step),
      "{segment.pictures}",
    ]
    if segment.is_missing { row.push("MISSING") }
    rows.push(row)
  }

  rows
}

fn name_of(assembly: Assembly, step: Step) -> Text {
  name = assembly.deliveries[assembly.delivery_of(step)].name
  if step == 0 { name } else { "{name} line {assembly.line(step).fix.line_number}" }
}

fn names_of(assembly: Assembly, steps: [Step]) -> Text {
  steps.map(step => name_of(assembly, step)).join(", ")
}

fn describe(assembly: Assembly, step: Step) -> Text {
  "{name_of(assembly, step)} ({assembly.line(step).fix.change})"
}

fn withdrawn(assembly: Assembly) -> List<Text> {
  var lines = List<Text>()
  for step, withdrawn_by in assembly.withdrawn_by {
    withdrawal = withdrawn_by else continue
    lines.push("{describe(assembly, step)}, by {name_of(assembly, withdrawal)}")
  }

  lines
}

fn superseded(assembly: Assembly, settled: Timeline) -> List<Text> {
  proved require is_settled(settled, assembly)

  var lines = List<Text>(), counts = Map<Size, Int>()
  for overlap in overlaps.superseded(assembly, settled) {
    lines.push("{describe(assembly, overlap.step)}, by {names_of(assembly, overlap.others)}")
    counts.increment(assembly.delivery_of(overlap.step))
  }

  for batch, superseded_count in counts {
    if superseded_count == assembly.editions[batch] - assembly.editions[batch - 1] {
      lines.push("that is every correction in {assembly.deliveries[batch].name}")
    }
  }

  lines
}

fn missing(assembly: Assembly, segments: [Segment]) -> List<Text> {
  segments.filter(segment => segment.is_missing).map(segment => {
    "{segment.frames} of the reel, which is {segment.pictures} of {name_of(assembly, segment.step)}"
  })
}

fn crossed(assembly: Assembly) -> List<Text> {
  overlaps.crossed(assembly).map(overlap => {
    others = names_of(assembly, overlap.others)
    "{describe(assembly, overlap.step)} was made without seeing {others}, which changed the cut there"
  })
}

fn relying(assembly: Assembly) -> List<Text> {
  overlaps.relying(assembly).map(overlap => {
    others = names_of(assembly, overlap.others)
    "{describe(assembly, overlap.step)} relied on the withdrawn {others}"
  })
}

fn harmless_gaps(assembly: Assembly, segments: [Segment]) -> List<Text> {
  leftovers.harmless_gaps(assembly, segments)
    .map(((step, pictures)) => "{pictures} of {name_of(assembly, step)}")
}

fn unused_pictures(assembly: Assembly) -> List<Text> {
  leftovers.unused_pictures(assembly).map(((index, pictures)) => {
    "{assembly.deliveries[index].name} holds {pictures}, which nothing calls for"
  })
}

fn other_formats(assembly: Assembly, segments: [Segment]) -> List<Text> {
  suppliers = Set.of(segments.map(segment => assembly.delivery_of(segment.step)))
  suppliers.keys().filter(index => links.is_in_another_format(assembly, index)).map(index => {
    "{assembly.deliveries[index].name} isn't in the original's format, so its frames keep their extension"
  })
}

fn count(assembly: Assembly) -> Text {
  spec inserted = inserted_count(assembly.lines, assembly.lines.size)
  spec removed = removed_count(assembly)
  claim (
    signed_decimal(size_of(assembly.original))
      + " original + "
      + signed_decimal(inserted)
      + " inserted - "
      + signed_decimal(removed)
      + " removed = "
      + signed_decimal(final_count(assembly))
      + " frame"
  ).is_prefix_of(result.bytes)

  tally = assembly.tally()
  total = "{tally.total} {if tally.total == 1 { "frame" } else { "frames" }}"
  "{tally.original} original + {tally.inserted} inserted - {tally.removed} removed = {total}\n"
}
