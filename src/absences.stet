// The editions that lacked a frame which then came back.

// The steps that took the frame out and brought it back.
pub data Absence { from: Size, until: Size }

// They're kept in order, so that one is quickly found however often a frame has come and gone.
pub type Absences {
  pub readonly list: List<Absence>,
  span: Absence,  // takes in all of them, so that the oldest and newest editions need no search
}
  claim @list.size > 0
  claim every absence in @list { @span.from <= absence.from <= absence.until <= @span.until }
  claim every later in 0..@list.size {
    every earlier in 0..later {
      @list[earlier].from <= @list[later].from and @list[earlier].until <= @list[later].until
    }
  }

pub spec fn is_absent(absences: [Absence], edition: Int) -> Bool {
  any absence in absences { absence.from <= edition < absence.until }
}

pub fn Absences.new(first: Absence) -> Absences {
  require first.from <= first.until
  claim result.list == [first]

  Absences { list: [first], span: first }
}

pub fn Absences.add(edit self, absence: Absence) {
  require @span.until <= absence.from <= absence.until
  claim @list == old @list + [absence]

  @list.push(absence)
  @span.until = absence.until
}

pub fn Absences.cover(self, edition: Size) -> Bool {
  claim result == is_absent(@list, edition)

  if not (@span.from <= edition < @span.until) { return false }
  ended = @list.partition_point(absence => absence.until <= edition)
  @list.get(ended) is some(next) and next.from <= edition
}
