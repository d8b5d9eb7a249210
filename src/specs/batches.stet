// Which batches have to be accepted, and what their lines have to become.
part of assembly

// The edition that was completed by the delivery with this name.
pub spec fn edition_named(assembly: Assembly, name: Str) -> Step? {
  if name == "original" { return 0 }
  assembly.editions[try assembly.deliveries.find_where(delivery => delivery.name == name)]
}

// The steps that a withdrawal names, or none if that's anything that can't be withdrawn.
pub spec fn targets_of(assembly: Assembly, name: Str, line_number: Size?) -> Steps? {
  batch = try assembly.deliveries.find_where(delivery => delivery.name == name)
  if batch == 0 { return none }
  number = line_number
    else return Steps { after: assembly.editions[batch - 1], last: assembly.editions[batch] }
  index = try assembly.lines[..assembly.editions[batch]].find_where(line => {
    line.delivery == batch and line.fix.line_number == number and not is_withdrawal(line)
  })

  Steps { after: index, last: index + 1 }
}

// The number that the batch's sender gave to the edition's first frame.
pub spec fn first_number(assembly: Assembly, fixes: Fixes) -> Int {
  if fixes.numbered is some(numbered) { numbered.first } else { assembly.original.first }
}

// The change names only frames of an edition of this length, which is numbered from `first`, or
// else only what can be withdrawn.
pub spec fn fits(change: Change, assembly: Assembly, first: Int, length: Int) -> Bool {
  match change {
    :replace(frames, _) | :remove(frames) => first <= frames.first and frames.last < first + length
    :insert(_, _, frame) => first <= frame < first + length
    :withdraw(name, line_number) => targets_of(assembly, name, line_number) is not none
  }
}

// The stretch has just these frames of an edition that's numbered from `first`.
pub spec fn is_named(stretch: Stretch, frames: Range, edition: Step, first: Int) -> Bool {
  stretch.edition == edition
    and first + stretch.start == frames.first
    and stretch.count == size_of(frames)
}

// The effect is what the change asks for, in an edition that's numbered from `first`.
pub spec fn is_effect_of(
  effect: Effect,
  change: Change,
  assembly: Assembly,
  edition: Step,
  first: Int,
) -> Bool {
  match (change, effect) {
    (:replace(frames, sent), :replace(stretch, pictures)) =>
      is_named(stretch, frames, edition, first) and pictures == sent
    (:insert(sent, asked, frame), :insert(stretch, side, pictures)) => stretch.edition == edition
      and first + stretch.start == (if asked == :before { frame } else { frame + 1 })
      and stretch.count == 0
      and side == asked
      and pictures == sent
    (:remove(frames), :remove(stretch)) => is_named(stretch, frames, edition, first)
    (:withdraw(name, line_number), :withdraw(targets)) =>
      targets == targets_of(assembly, name, line_number)
    else => false
  }
}

pub spec fn frames_to_insert(fix: Fix) -> Int {
  if fix.change is :insert(pictures, _, _) { size_of(pictures) } else { 0 }
}

pub spec fn accepts(assembly: Assembly, name: Str, fixes: Fixes) -> Bool {
  edition = edition_named(assembly, fixes.edition) else return false
  length = count_seen(history(assembly.original, assembly.lines), edition)
  edition_named(assembly, name) is none
    and (if fixes.numbered is some(numbered) { size_of(numbered) == length })
    and (every fix in fixes.list {
      fits(fix.change, assembly, first_number(assembly, fixes), length)
    })
    and assembly.original.last
        + assembly.ever_inserted
        + fixes.list.sum(fix => frames_to_insert(fix))
      <= max_frame_number
}

// `step` has withdrawn those of the steps up to `last` that stood, and nothing else has changed.
spec fn is_marked(
  withdrawn_by: [Step?],
  earlier: [Line],
  after: Int,
  last: Int,
  step: Step,
) -> Bool {
  withdrawn_by.size == earlier.size + 1 and every target, withdrawal in withdrawn_by {
    withdrawal
      == if after < target <= last and stands(earlier, target) {
        some(step)
      } else {
        withdrawal_of(earlier, target)
      }
  }
}
