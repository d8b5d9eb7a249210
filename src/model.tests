// Compares the program with a slow model, which keeps a record for each frame and a full copy of
// each edition. The model calls none of the program's code.
import ./assembly { Assembly }
import ./delivery { Delivery }
import ./fixes
import ./helpers { entry, report_on, segments_of }
import ./links
import ./numbers { Range }
import ./overlaps

type Small = Int where 0 <= it <= 11
type Kind = replace | insert_before | insert_after | remove | withdraw
type Arrival = whole | absent | empty
data DrawnLine { kind: Kind, start: Small, count: Small, picture: Small }

data DrawnBatch {
  edition: Small,
  numbered_from: Small?,
  lost: Small,
  is_exr: Bool,
  lines: List<DrawnLine>,
}

// `declared` gives the two ends of --frames, which may lie inside or outside the original's files.
pub data DrawnFilm { original: [Arrival; 10], declared: (Small, Small)?, batches: List<DrawnBatch> }

data Frame { step: Int, picture: Int, is_missing: Bool, is_removed: Bool = false }

// A delivered folder. Each of its pictures holds its own path, unless it's empty.
pub data Folder { name: Text, extension: Text, files: List<(Text, Text)> = [] }

// The original, or a line of fixes.txt.
data Source {
  folder: Int,
  name: Text,
  kind: Kind? = none,
  line: Text = "",
  edition: Int = 0,
  reach: (Int, Int) = (0, 0),   // the positions in its edition that warnings look between
  named: List<Int> = [],        // the ids of the frames that it supplied, replaced or removed
  supplied: List<Frame> = [],   // for each of those
  beside: (Kind, Int)? = none,  // for an insertion, its side and the id of the frame that it named
  withdrawn_by: Int? = none,
}

pub data Model {
  declared: Range? = none,
  first_number: Int = 0,
  folders: List<Folder> = [],
  frames: List<Frame> = [],  // by id, as of the latest edition
  added_by: List<Int> = [],  // by id
  order: List<Int> = [],     // the id of every frame that there has ever been
  editions: List<List<Int>> = [],
  steps: List<Source> = [],
}

// The original's files begin here, so that a reel may outgrow their two digits.
const lowest_number = 93

// Returns none if the original has no files, since that's refused.
pub fn Model.of(film: DrawnFilm) -> Model? {
  var model = Model {}, scan = Folder { name: "scan", extension: "dpx" }, listed = List<Int>()
  for i, arrival in film.original {
    if arrival == :absent { continue }

    listed.push(lowest_number + i)
    file = "s{lowest_number + i}.dpx"
    scan.files.push((file, if arrival == :whole { "scan/{file}" } else { "" }))
  }

  var first = try listed.first(), last = try listed.last()
  if film.declared is some((a, b)) {
    (first, last) = (lowest_number - 1 + min(a, b), lowest_number - 1 + max(a, b))
    model.declared = Range { first, last }
  }

  model.steps.push(Source { folder: 0, name: "scan" })
  for picture in first..=last {
    is_missing = film.original.get(picture - lowest_number) != Arrival.whole
    model.add(model.order.size, Frame { step: 0, picture, is_missing })
  }

  model.first_number = first
  model.finish_edition(scan)
  for batch in film.batches { model.add_batch(batch) }
  model
}

fn Model.add_batch(edit self, batch: DrawnBatch) {
  index = batch.edition % @editions.size
  edition = copy @editions[index]

  // A line with nothing to name is refused, and so is a batch with no lines.
  drawn = batch.lines.filter(line => if line.kind == :withdraw {
    @folders.size > 1
  } else {
    not edition.is_empty()
  })

  if drawn.is_empty() { return }

  var folder = Folder {
    name: "b{@folders.size}",
    extension: if batch.is_exr { "exr" } else { "dpx" },
  }

  var lines: List<Text> = [if index == 0 { "edition original" } else { "edition b{index}" }]
  if batch.numbered_from is some(first) and not edition.is_empty() {
    lines.push("numbered {first}-{first + edition.size - 1}")
  }

  seen_steps = @steps.count(source => source.folder <= index)
  for line in drawn {
    name = "{folder.name} line {lines.size + 1}"
    @steps.push(Source { folder: @folders.size, name, kind: line.kind, edition: index })
    text = if line.kind == :withdraw {
      @withdraw(line)
    } else {
      @correct(edition, seen_steps, batch.numbered_from else @first_number, batch.lost, line)
    }

    @steps[@steps.size - 1].line = text
    lines.push(text)
  }

  folder.files.push(("fixes.txt", lines.join("\n")))
  for picture in 0..16 {
    file = "p{picture}.{folder.extension}"
    if picture != batch.lost { folder.files.push((file, "{folder.name}/{file}")) }
  }

  @finish_edition(folder)
}

fn Model.finish_edition(edit self, folder: Folder) {
  @folders.push(folder)
  @frames = List.filled_by(@order.size, id => @last_word(id))
  @editions.push(@order.filter(id => not @frames[id].is_removed))
}

fn Model.add(edit self, at: Int, frame: Frame) {
  id = @order.size
  @order.insert(at, id)
  @added_by.push(frame.step)
  @steps[frame.step].named.push(id)
  @steps[frame.step].supplied.push(frame)
}

fn Source.stands(self) -> Bool {
  @kind is some(kind) and kind != :withdraw and @withdrawn_by is none
}

fn Source.removes(self, id: Int) -> Bool { @kind == Kind.remove and @named.has(id) }

fn Model.steps_where(self, is_wanted: fn(Source) -> Bool) -> List<Int> {
  List.filled_by(@steps.size, step => Int(step)).filter(step => is_wanted(@steps[step]))
}

fn Model.last_word(self, id: Int) -> Frame {
  taker = @steps[@added_by[id]].withdrawn_by
    else @steps_where(source => source.stands() and source.removes(id)).last()
  if taker is some(step) {
    return Frame { step, picture: 0, is_missing: false, is_removed: true }
  }

  for source in reverse @steps {
    if source.withdrawn_by is none and source.named.find(id) is some(i) {
      return source.supplied[i]
    }
  }

  panic("the step that added the frame stands")
}

// Returns the ids of all the frames within a line's reach, of whatever edition. A position outside
// its edition stands for that end of the film.
fn Model.around(self, source: Source) -> [Int] {
  edition = @editions[source.edition]
  from = if edition.get(source.reach.0) is some(id) { @place_of(id) } else { 0 }
  to = if edition.get(source.reach.1) is some(id) { @place_of(id) + 1 } else { @order.size }
  @order[from..to]
}

// Returns the standing steps that changed the cut around a line, between its edition and its batch.
fn Model.unseen_by(self, source: Source) -> List<Int> {
  unseen = @steps_where(other => other.stands() and source.edition < other.folder < source.folder)
  var steps = Set<Int>()
  for id in @around(source) {
    if unseen.first_where(step => @steps[step].removes(id)) is some(removal) {
      if @editions[source.edition].has(id) { steps.add(removal) }
    } else if unseen.has(@added_by[id]) {
      steps.add(@added_by[id])
    }
  }

  steps.keys().sorted()
}

fn Model.relied_on_by(self, source: Source) -> List<Int> {
  (around, latest) = (@around(source), @editions[@editions.size - 1])
  @steps_where(other => {
    withdrawer = @steps[other.withdrawn_by else return false].folder
    withdrawer != source.folder
      and other.named.any(
        id => around.has(id) and match other.kind {
          some(:insert_before | :insert_after) => @editions[source.edition].has(id)
          some(:remove) => other.folder <= source.edition < withdrawer and latest.has(id)
          else => false
        }
      )
  })
}

// Returns each standing step that has others to be warned of, with those others.
fn Model.warnings(self, others_of: fn(Source) -> List<Int>) -> List<(Int, List<Int>)> {
  @steps_where(source => source.stands())
    .map(step => (step, others_of(@steps[step])))
    .filter(((_, others)) => not others.is_empty())
}

fn Model.place_of(self, id: Int) -> Int { @order.find(id) else panic("every frame is kept") }

// Returns where an insertion after edition[start] goes, if its sender saw the first `seen_steps`.
fn Model.place_after(self, edition: [Int], seen_steps: Int, start: Int) -> Int {
  var to_pass: List<Int> = []
  for source in @steps[seen_steps..] {
    (kind, id) = source.beside else continue
    if (kind == :insert_after and id == edition[start]) or to_pass.has(id) {
      to_pass.extend(source.named)
    }
  }

  end = if edition.get(start + 1) is some(next) { @place_of(next) } else { @order.size }
  passed = to_pass.map(id => @place_of(id)).filter(at => at < end)
  1 + (passed.max() else @place_of(edition[start]))
}

// Makes the change in the model, and returns the line that asks the program for it.
fn Model.correct(
  edit self,
  edition: [Int],
  seen_steps: Int,
  first: Int,
  lost: Int,
  line: DrawnLine,
) -> Text {
  step = @steps.size - 1
  start = line.start % edition.size
  count = 1 + line.count % min(edition.size - start, 4)
  supplied = List.filled_by(count, i => {
    Frame { step, picture: line.picture + i, is_missing: line.picture + i == lost }
  })

  frames = range_text(first + start, count)
  pictures = range_text(line.picture, count)

  // A change to the cut also meets what lies between it and the frames on either side.
  @steps[step].reach = match line.kind {
    :replace | :withdraw => (start, start + count - 1)
    :remove => (start - 1, start + count)
    :insert_before => (start - 1, start)
    :insert_after => (start, start + 1)
  }

  match line.kind {
    :withdraw => panic("a withdrawal names no frames")
    :replace => {
      @steps[step].named = edition[start..start + count]
      @steps[step].supplied = supplied
      "replace {frames} with {pictures}"
    }
    :remove => {
      @steps[step].named = edition[start..start + count]
      "remove {frames}"
    }
    :insert_before | :insert_after => {
      is_after = line.kind == :insert_after
      at = if is_after {
        @place_after(edition, seen_steps, start)
      } else {
        @place_of(edition[start])
      }

      @steps[step].beside = (line.kind, edition[start])
      for i, frame in supplied { @add(at + i, frame) }
      "insert {pictures} {if is_after { "after" } else { "before" }} {first + start}"
    }
  }
}

// Withdraws an earlier line or all of its batch, and returns the line that asks for that.
fn Model.withdraw(edit self, line: DrawnLine) -> Text {
  earlier = @steps_where(source => 0 < source.folder < @folders.size)
  target = copy @steps[earlier[(line.start * 12 + line.picture) % earlier.size]]
  is_all = line.count % 3 == 1 or target.kind == Kind.withdraw
  step = @steps.size - 1
  for edit source in @steps {
    if source.stands()
        and source.folder == target.folder
        and (is_all or source.name == target.name) {
      source.withdrawn_by = step
    }
  }

  (batch, some(which)) = target.name.cut(' ') else panic("a line's name has its number")
  "withdraw {if is_all { "all" } else { which }} of {batch}"
}

fn range_text(first: Int, count: Int) -> Text {
  if count == 1 { "{first}" } else { "{first}-{first + count - 1}" }
}

fn Model.reel(self) -> List<Frame> { @editions[@editions.size - 1].map(id => @frames[id]) }

pub fn Model.missing_count(self) -> Int { @reel().count(frame => frame.is_missing) }

// Returns the path and the contents of each file in the deliveries.
pub fn Model.files(self) -> List<(Text, Text)> {
  @folders.flat_map(
    folder => folder.files.map(((file, contents)) => ("{folder.name}/{file}", contents))
  )
}

// Returns each name in the reel's folder, with the path of its picture.
pub fn Model.links(self) -> List<(Text, Text)> {
  reel = @reel()
  has_short_name = @folders[0].files.any(((file, _)) => file.size == "s99.dpx".size)
  width = max(if has_short_name { 2 } else { 3 }, "{@first_number + reel.size - 1}".size)

  var found = List<(Text, Text)>()
  for i, frame in reel {
    if frame.is_missing { continue }

    folder = @folders[@steps[frame.step].folder]
    found.push(
      (
        "s{(@first_number + i).zero_pad(width)}.{folder.extension}",
        "{folder.name}/{if frame.step == 0 { "s" } else { "p" }}{frame.picture}.{folder.extension}",
      )
    )
  }

  found
}

// Returns each standing step that has the last word on no frame, with those that have it.
fn Model.superseded(self) -> List<(Int, List<Int>)> {
  @steps_where(source => source.stands())
    .filter(step => not @frames.any(frame => frame.step == step))
    .map(step => (step, Set.of(@steps[step].named.map(id => @frames[id].step)).keys().sorted()))
}

fn Model.inserted(self) -> Int { @added_by.count(step => @steps[step].stands()) }

fn Model.removed(self) -> Int {
  @frames.count(frame => @steps[frame.step].kind == Kind.remove)
}

// Returns the report as `main_lines` gives it.
pub fn Model.report(self) -> List<Text> {
  reel = @reel()
  var rows: List<Text> = ["FRAMES SUPPLIED BY PICTURES"], missing = List<Text>(), start = 0
  for i, frame in reel {
    if reel.get(i + 1) == (Frame { ..frame, picture: frame.picture + 1 }) { continue }

    frames = range_text(@first_number + start, i + 1 - start)
    pictures = range_text(reel[start].picture, i + 1 - start)
    name = @steps[frame.step].name
    rows.push("{frames} {name} {pictures}{if frame.is_missing { " MISSING" } else { "" }}")
    if frame.is_missing {
      missing.push("{frames} of the reel, which is {pictures} of {name}")
    }

    start = i + 1
  }

  withdrawn = @steps.filter_map(source => {
    source.withdrawn_by.map(step => "{source.name} ({source.line}), by {@steps[step].name}")
  })

  total = "{reel.size} frame{if reel.size == 1 { "" } else { "s" }}"
  rows
    + titled("Withdrawn:", withdrawn)
    + titled("Superseded:", @superseded_lines())
    + titled("Missing:", missing)
    + ["{@editions[0].size} original + {@inserted()} inserted - {@removed()} removed = {total}"]
}

fn Model.superseded_lines(self) -> List<Text> {
  var lines = @superseded().map(((step, others)) => {
    names = others.map(other => @steps[other].name).join(", ")
    "{@steps[step].name} ({@steps[step].line}), by {names}"
  })

  for index in 1..@folders.size {
    if @steps.all(source => source.folder != index or source.stands())
        and not @frames.any(frame => @steps[frame.step].folder == index) {
      lines.push("that is every correction in {@folders[index].name}")
    }
  }

  lines
}

fn titled(title: Text, lines: [Text]) -> List<Text> {
  if lines.is_empty() { [] } else { [title] + lines }
}

// Returns a report's lines with single spaces, and without the two sections that only advise.
pub fn main_lines(text: Str) -> List<Text> {
  text.split_text("\n\n")
    .filter(part => not part.starts_with("Check:") and not part.starts_with("Missing, but"))
    .flat_map(part => part.lines().map(line => line.words().list().join(" ")))
}

fn assemble(model: Model) -> Assembly {
  var assembly = Assembly(delivery_in(model.folders[0]), model.declared)
  for folder in model.folders[1..] {
    assembly = assembly.with_batch(delivery_in(folder), fixes.parse(folder.files[0].1))
  }

  assembly
}

fn delivery_in(folder: Folder) -> Delivery {
  Delivery(folder.name, folder.files.map(((file, contents)) => entry(file, contents.size)))
}

fn frames_of(assembly: Assembly, first_number: Int) -> List<Frame> {
  var frames = List<Frame>()
  for segment in segments_of(assembly) {
    expect segment.frames.first == first_number + frames.size
    expect segment.frames.count() == segment.pictures.count()
    for picture in segment.pictures.first..=segment.pictures.last {
      frames.push(Frame { step: segment.step, picture, is_missing: segment.is_missing })
    }
  }

  frames
}

fn plain(found: [overlaps.Overlap]) -> List<(Int, List<Int>)> {
  found.map(overlap => (Int(overlap.step), overlap.others.map(step => Int(step))))
}

test "the reel, its count and what's superseded match the model" (film: DrawnFilm) {
  model = Model.of(film) else return
  assembly = assemble(model)
  settled = assembly.settled()
  expect frames_of(assembly, model.first_number) == model.reel()
  expect assembly.editions.map(edition => assembly.timeline.length(edition))
    == model.editions.map(edition => Int(edition.size))
  expect assembly.tally().inserted == model.inserted()
  expect assembly.tally().removed == model.removed()
  expect plain(overlaps.superseded(assembly, settled)) == model.superseded()
  for overlap in overlaps.superseded(assembly, settled) + overlaps.crossed(assembly) {
    expect not overlap.others.is_empty() and not overlap.others.has(overlap.step)
  }
}

test "the links and the report match the model" (film: DrawnFilm) {
  model = Model.of(film) else return
  assembly = assemble(model)
  expect links.plan(assembly, segments_of(assembly))
      .map(link => (link.name, "{model.folders[link.delivery].name}/{link.picture.file}"))
    == model.links()
  expect main_lines(report_on(assembly)) == model.report()
}

fn expect_warnings(model: Model, assembly: Assembly) {
  expect plain(overlaps.crossed(assembly)) == model.warnings(source => model.unseen_by(source))
  expect plain(overlaps.relying(assembly)) == model.warnings(source => model.relied_on_by(source))
}

test "the cuts that a sender hadn't seen, or relied on, match the model" (film: DrawnFilm) {
  model = Model.of(film) else return
  expect_warnings(model, assemble(model))
}

test "crowded corrections match the model" (drawn: [(Small, [DrawnLine; 2]); 12]) {
  has_withdrawals = each(false, true)
  batches = drawn.map(((edition, lines)) => {
    near_start = lines.map(line => DrawnLine {
      ..line,
      kind: if line.kind == :withdraw and not has_withdrawals { :insert_after } else { line.kind },
      start: line.start % 3,
      count: line.count % 2,
    })

    DrawnBatch { edition, numbered_from: none, lost: 0, is_exr: false, lines: near_start }
  })

  film = DrawnFilm { original: [:whole; 10], declared: none, batches }
  model = Model.of(film) else panic("the original has files")
  assembly = assemble(model)
  expect frames_of(assembly, model.first_number) == model.reel()
  expect main_lines(report_on(assembly)) == model.report()
  expect_warnings(model, assembly)
}

// The model only writes the batches here. The program is compared with itself.
test "withdrawing the latest batch brings back the table and the count" (
  film: DrawnFilm,
  batch: DrawnBatch,
) {
  var model = Model.of(film) else return
  before = assemble(model)
  model.add_batch(DrawnBatch { ..batch, lines: batch.lines.filter(line => line.kind != :withdraw) })
  latest = model.folders.get(before.deliveries.size) else return
  text = "edition {each("original", latest.name)}\nwithdraw all of {latest.name}"
  after = assemble(model).with_batch(Delivery("undo", []), fixes.parse(text))
  expect table_and_count(after) == table_and_count(before)
}

fn table_and_count(assembly: Assembly) -> (Text, Text) {
  text = report_on(assembly)
  parts = text.split_text("\n\n")
  (parts[0], parts[parts.size - 1])
}
