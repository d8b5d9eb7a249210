// Takes in a batch, or refuses it.
part of assembly

// Names the first edition in fixes.txt, whatever the original's folder is called.
const original_name = "original"

pub type Refusal =
  | no_pictures
  | name_taken
  | unknown_edition(Text)
  | wrong_length(numbered: Range, length: Int)
  | outside_edition(line_number: Int, first: Int, length: Int)
  | too_many_frames(line_number: Int)
  | unknown_batch(line_number: Int, batch: Text)
  | not_withdrawable(line_number: Int, batch: Text)

pub Refusal is Shown {
  fn text(self) -> LogLine {
    match self {
      :no_pictures => "has no numbered pictures, such as scan.000123.dpx"
      :name_taken => "a batch's folder needs a name of its own, and not 'original'"
      :unknown_edition(name) => "was made for {name}, but no delivery before it has that name"
      :wrong_length(numbered, length) =>
        "was made for an edition of {numbered.count()} frames, but that edition has {length}"
      :outside_edition(line, _, 0) => "line {line}: that edition has no frames"
      :outside_edition(line, first, length) =>
        "line {line}: that edition only has frames {first}-{first + length - 1}"
      :too_many_frames(line) => "line {line}: the reel's numbers would need more than 18 digits"
      :unknown_batch(line, batch) => "line {line}: no batch before it is named {batch}"
      :not_withdrawable(line, batch) =>
        "line {line}: that line of {batch} isn't a replacement, an insertion or a removal"
    }
  }
}

// Every number in the batch is read against its edition, so no line shifts the ones below it.
pub fn Assembly.with_batch(take self, take delivery: Delivery, fixes: Fixes) -> Assembly {
  spec before = old self
  spec earlier = before.lines.size
  claim succeeds == accepts(before, delivery.name, fixes)
  claim if succeeds {
    result.original == before.original
      and result.deliveries == before.deliveries + [delivery]
      and result.editions == before.editions + [result.timeline.latest]
  }

  // Each line becomes the next step, at the frames that it names in the edition that the batch
  // names.
  claim if succeeds {
    result.lines.size == earlier + fixes.list.size
      and result.lines[..earlier] == before.lines
      and every i, fix in fixes.list {
        line = result.lines[earlier + i]
        line.fix == fix
          and line.delivery == before.deliveries.size
          and edition_named(before, fixes.edition) is some(named)
          and is_effect_of(line.effect, fix.change, before, named, first_number(before, fixes))
      }
  }

  if @find_edition(delivery.name) is not none { fail Refusal.name_taken }
  edition = @find_edition(fixes.edition) else fail Refusal.unknown_edition(fixes.edition)
  length = @timeline.length(edition)
  if fixes.numbered is some(numbered) and numbered.count() != length {
    fail Refusal.wrong_length(numbered, length)
  }

  first = fixes.numbered?.first else @original.first
  for done, fix in fixes.list {
    invariant @lines.size == earlier + done and @lines[..earlier] == before.lines
    invariant @ever_inserted
      == before.ever_inserted + fixes.list[..done].sum(fix => frames_to_insert(fix))
    invariant every i in 0..done {
      line = @lines[earlier + i]
      line.fix == fixes.list[i]
        and line.delivery == before.deliveries.size
        and is_effect_of(line.effect, fixes.list[i].change, before, edition, first)
    }

    invariant every i in 0..done { fits(fixes.list[i].change, before, first, length) }
    invariant length == count_seen(history(@original, @lines), edition)

    effect = @effect_of(fix, edition, first, length)
    @apply(Line { delivery: @deliveries.size, fix, effect })
    proof one_more_line(@original, @lines, edition)
  }

  @deliveries.push(delivery)
  @editions.push(@timeline.latest)
  self
}

fn Assembly.find_edition(self, name: Str) -> Step? {
  claim result == edition_named(self, name)

  if name == original_name { return 0 }
  @editions[try @deliveries.find_where(delivery => delivery.name == name)]
}

// Turns a fix's numbers into positions, in an edition of `length` frames that's numbered from
// `first`, or its names into steps.
fn Assembly.effect_of(self, fix: Fix, edition: Step, first: FrameNumber, length: Int) -> Effect {
  proved require length >= 0
  claim succeeds == fits(fix.change, self, first, length)
  claim if succeeds { is_effect_of(result, fix.change, self, edition, first) }

  outside = Refusal.outside_edition(fix.line_number, first, length)
  match fix.change {
    :replace(frames, pictures) =>
      :replace(place(frames, edition, first, length) else fail outside, pictures)
    :insert(pictures, side, frame) => {
      named = place(Range { first: frame, last: frame }, edition, first, length) else fail outside
      start = named.start + if side == :after { 1 } else { 0 }
      :insert(Stretch { edition, start, count: 0 }, side, pictures)
    }
    :remove(frames) => :remove(place(frames, edition, first, length) else fail outside)
    :withdraw(name, line_number) => :withdraw(@find_targets(fix, name, line_number))
  }
}

// Returns none if the edition doesn't have all the frames.
fn place(frames: Range, edition: Step, first: FrameNumber, length: Int) -> Stretch? {
  claim if result is some(stretch) {
    is_named(stretch, frames, edition, first) and stretch.start + stretch.count <= length
  }

  if frames.first < first or frames.last - first >= length { return none }
  Stretch { edition, start: frames.first - first, count: frames.count() }
}

fn Assembly.find_targets(self, withdrawal: Fix, name: Str, line_number: Size?) -> Steps {
  claim if succeeds {
    result == targets_of(self, name, line_number)
  } else {
    targets_of(self, name, line_number) is none
  }

  batch = @deliveries.find_where(delivery => delivery.name == name)
    else fail Refusal.unknown_batch(withdrawal.line_number, name)
  if batch == 0 { fail Refusal.unknown_batch(withdrawal.line_number, name) }  // The original.

  number = line_number else return Steps { after: @editions[batch - 1], last: @editions[batch] }
  index = @lines[..@editions[batch]].find_where(line => {
    line.delivery == batch and line.fix.line_number == number and line.effect is not :withdraw(_)
  }) else fail Refusal.not_withdrawable(withdrawal.line_number, name)

  Steps { after: index, last: index + 1 }
}

fn Assembly.apply(edit self, line: Line) {
  proved require stretch_of(line).edition <= @lines.size
  proved require if line.effect is :withdraw(targets) { targets.last <= @lines.size }
  proved require names_a_frame(
    line,
    count_seen(history(@original, @lines), stretch_of(line).edition),
  )
  claim fails == (@original.last + old @ever_inserted + inserted_by(line) > max_frame_number)
  claim if succeeds {
    @lines == old @lines + [line] and @ever_inserted == old @ever_inserted + inserted_by(line)
  }

  claim @original == old @original and @deliveries == old @deliveries and @editions == old @editions

  if line.effect is :insert(_, _, pictures) {
    if @original.last + @ever_inserted + pictures.count() > max_frame_number {
      fail Refusal.too_many_frames(line.fix.line_number)
    }

    @ever_inserted += pictures.count()
  }

  @timeline.begin_step()
  match line.effect {
    :replace(_, _) => {}  // Pictures are settled last.
    :insert(stretch, side, pictures) =>
      @timeline.insert(stretch.edition, stretch.start, side, pictures.first, pictures.count())
    :remove(stretch) => @timeline.correct(stretch, :remove)
    :withdraw(targets) => withdraw(edit @timeline, edit @withdrawn_by, @lines, targets)
  }

  @lines.push(line)
  @withdrawn_by.push(none)
}

// Has the timeline's latest step withdraw those of the targets that still stand.
fn withdraw(edit cut: Timeline, edit withdrawn_by: List<Step?>, earlier: [Line], targets: Steps) {
  proved require withdrawn_by == withdrawals(earlier)
  claim frames_in(cut.runs)
    == undone(frames_in(old cut.runs), earlier, targets.after, targets.last, cut.latest)
  claim cut.latest == old cut.latest and cut.anchors == old cut.anchors
  claim is_marked(withdrawn_by, earlier, targets.after, targets.last, cut.latest)

  for index in targets.after..targets.last {
    invariant frames_in(cut.runs)
      == undone(frames_in(old cut.runs), earlier, targets.after, index, cut.latest)

    (step, target) = (index + 1, earlier[index])
    if withdrawn_by[step] is not none { continue }

    match target.effect {
      :replace(_, _) => {}
      :remove(stretch) => cut.correct(stretch, :restore)
      :insert(_, _, _) => cut.take_out(step)
      :withdraw(_) => continue
    }

    withdrawn_by[step] = cut.latest
  }
}
