// Takes in a batch, or refuses it.
part of assembly

// Names the first edition in fixes.txt, whatever the original's folder is called.
const original_name = "original"

pub type Refusal =
  | no_pictures
  | name_taken
  | unknown_edition(Text)
  | wrong_length(numbered: Range, length: Int)
  | outside_edition(line_number: Int, first: Int, length: Int)
  | too_many_frames(line_number: Int)
  | unknown_batch(line_number: Int, batch: Text)
  | not_withdrawable(line_number: Int, batch: Text)

pub Refusal is Shown {
  fn text(self) -> LogLine {
    match self {
      :no_pictures => "has no numbered pictures, such as scan.000123.dpx"
      :name_taken => "a batch's folder needs a name of its own, and not 'original'"
      :unknown_edition(name) => "was made for {name}, but no delivery before it has that name"
      :wrong_length(numbered, length) =>
        "was made for an edition of {numbered.count()} frames, but that edition has {length}"
      :outside_edition(line, _, 0) => "line {line}: that edition has no frames"
      :outside_edition(line, first, length) =>
        "line {line}: that edition only has frames {first}-{first + length - 1}"
      :too_many_frames(line) => "line {line}: the reel's numbers would need more than 18 digits"
      :unknown_batch(line, batch) => "line {line}: no batch before it is named {batch}"
      :not_withdrawable(line, batch) =>
        "line {line}: that line of {batch} isn't a replacement, an insertion or a removal"
    }
  }
}

// Every number in the batch is read against its edition, so no line shifts the ones below it.
pub fn Assembly.with_batch(take self, take delivery: Delivery, fixes: Fixes) -> Assembly {
  spec before = old self
  spec earlier = before.lines.size
  claim succeeds == accepts(before, delivery.name, fixes)
  claim if succeeds {
    result.original == before.original
      and result.deliveries == before.deliveries + [delivery]
      and result.editions == before.editions + [result.timeline.latest]
  }

  // Each line becomes the next step, at the frames that it names in the edition that the batch
  // names.
  claim if succeeds {
    result.lines.size == earlier + fixes.list.size
      and result.lines[..earlier] == before.lines
      and every i, fix in fixes.list {
        line = result.lines[earlier + i]
        line.fix == fix
          and line.delivery == before.deliveries.size
          and line.stretch.edition == edition_named(before, fixes.edition)
          and is_named(line.stretch, fix.change, first_number(before, fixes))
          and line.targets == targets_of(before, fix.change)
      }
  }

  if @find_edition(delivery.name) is not none { fail Refusal.name_taken }
  edition = @find_edition(fixes.edition) else fail Refusal.unknown_edition(fixes.edition)
  length = @timeline.length(edition)
  if fixes.numbered is some(numbered) and numbered.count() != length {
    fail Refusal.wrong_length(numbered, length)
  }

  first = fixes.numbered?.first else @original.first
  for done, fix in fixes.list {
    invariant @lines.size == earlier + done and @lines[..earlier] == before.lines
    invariant @ever_inserted
      == before.ever_inserted + fixes.list[..done].sum(fix => inserted_by(fix))
    invariant every i in 0..done {
      line = @lines[earlier + i]
      line.fix == fixes.list[i]
        and line.delivery == before.deliveries.size
        and line.stretch.edition == edition
        and is_named(line.stretch, fixes.list[i].change, first)
        and line.targets == targets_of(before, fixes.list[i].change)
    }

    invariant every i in 0..done { fits(fixes.list[i].change, first, length) }
    invariant length == count_seen(history(@original, @lines), edition)

    stretch = place(fix.change, edition, first, length)
      else fail Refusal.outside_edition(fix.line_number, first, length)
    @apply(Line { delivery: @deliveries.size, fix, stretch, targets: @find_targets(fix) })
    proof one_more_line(@original, @lines, edition)
  }

  @deliveries.push(delivery)
  @editions.push(@timeline.latest)
  self
}

fn Assembly.find_edition(self, name: Str) -> Step? {
  claim result == edition_named(self, name)

  if name == original_name { return 0 }
  @editions[try @deliveries.find_where(delivery => delivery.name == name)]
}

fn Assembly.find_targets(self, fix: Fix) -> Steps {
  claim if succeeds {
    result == targets_of(self, fix.change)
  } else {
    targets_of(self, fix.change) is none
  }

  :withdraw(name, line_number) = fix.change else return Steps {}
  batch = @deliveries.find_where(delivery => delivery.name == name)
    else fail Refusal.unknown_batch(fix.line_number, name)
  if batch == 0 { fail Refusal.unknown_batch(fix.line_number, name) }  // That's the original.

  number = line_number else return Steps { after: @editions[batch - 1], last: @editions[batch] }
  index = @lines[..@editions[batch]].find_where(line => {
    line.delivery == batch
      and line.fix.line_number == number
      and line.fix.change is not :withdraw(_, _)
  }) else fail Refusal.not_withdrawable(fix.line_number, name)

  Steps { after: index, last: index + 1 }
}

// Turns a change's numbers into positions, in an edition of `length` frames that's numbered from
// `first`. Returns none if it names a frame that the edition doesn't have.
fn place(change: Change, edition: Step, first: FrameNumber, length: Int) -> Stretch? {
  proved require length >= 0
  claim (result is not none) == fits(change, first, length)
  claim if result is some(stretch) { is_named(stretch, change, first) }
  claim if result is some(stretch) {
    stretch.edition == edition and stretch.start + stretch.count <= length
  }

  match change {
    :replace(frames, _) | :remove(frames) => {
      if frames.first < first or frames.last - first >= length { return none }
      Stretch { edition, start: frames.first - first, count: frames.count() }
    }
    :insert(_, side, frame) => {
      if frame < first or frame - first >= length { return none }
      Stretch { edition, start: frame - first + if side == :after { 1 } else { 0 }, count: 0 }
    }
    :withdraw(_, _) => Stretch { edition, start: 0, count: 0 }
  }
}

fn Assembly.apply(edit self, line: Line) {
  proved require line.stretch.edition <= @lines.size
  proved require line.targets.last <= @lines.size
  proved require names_a_frame(line, count_seen(history(@original, @lines), line.stretch.edition))
  claim fails == (@original.last + old @ever_inserted + inserted_by(line.fix) > max_frame_number)
  claim if succeeds {
    @lines == old @lines + [line] and @ever_inserted == old @ever_inserted + inserted_by(line.fix)
  }

  claim @original == old @original and @deliveries == old @deliveries and @editions == old @editions

  (fix, stretch) = (line.fix, line.stretch)
  if fix.change is :insert(pictures, _, _) {
    if @original.last + @ever_inserted + pictures.count() > max_frame_number {
      fail Refusal.too_many_frames(fix.line_number)
    }

    @ever_inserted += pictures.count()
  }

  @timeline.begin_step()
  match fix.change {
    :replace(_, _) => {}  // Pictures are settled last.
    :remove(_) => @timeline.correct(stretch, :remove)
    :insert(pictures, side, _) =>
      @timeline.insert(stretch.edition, stretch.start, side, pictures.first, pictures.count())
    :withdraw(_, _) => withdraw(edit @timeline, edit @withdrawn_by, @lines, line.targets)
  }

  @lines.push(line)
  @withdrawn_by.push(none)
}

// Has the timeline's latest step withdraw those of the targets that still stand.
fn withdraw(edit cut: Timeline, edit withdrawn_by: List<Step?>, earlier: [Line], targets: Steps) {
  proved require withdrawn_by == withdrawals(earlier)
  claim frames_in(cut.runs)
    == undone(frames_in(old cut.runs), earlier, targets.after, targets.last, cut.latest)
  claim cut.latest == old cut.latest and cut.anchors == old cut.anchors
  claim is_marked(withdrawn_by, earlier, targets.after, targets.last, cut.latest)

  for index in targets.after..targets.last {
    invariant frames_in(cut.runs)
      == undone(frames_in(old cut.runs), earlier, targets.after, index, cut.latest)

    (step, target) = (index + 1, earlier[index])
    if withdrawn_by[step] is not none { continue }

    match target.fix.change {
      :replace(_, _) => {}
      :remove(_) => cut.correct(target.stretch, :restore)
      :insert(_, _, _) => cut.take_out(step)
      :withdraw(_, _) => continue
    }

    withdrawn_by[step] = cut.latest
  }
}
