// The editions that lacked a frame which then came back.

// The steps that took the frame out and brought it back.
pub data Absence { from: Size, until: Size }

// They're kept in order, so that one is quickly found however often a frame has come and gone.
pub type Absences { pub readonly list: List<Absence> = [] }
  claim every later in 0..@list.size {
    every earlier in 0..later {
      @list[earlier].from <= @list[later].from and @list[earlier].until <= @list[later].until
    }
  }

pub spec fn is_absent(absences: [Absence], edition: Int) -> Bool {
  any absence in absences { absence.from <= edition < absence.until }
}

pub fn Absences.new() -> Absences { Absences {} }

pub fn Absences.add(edit self, absence: Absence) {
  require if @list.last() is some(last) {
    last.from <= absence.from and last.until <= absence.until
  }

  claim @list == old @list + [absence]

  @list.push(absence)
}

pub fn Absences.cover(self, edition: Size) -> Bool {
  claim result == is_absent(@list, edition)

  ended = @list.partition_point(absence => absence.until <= edition)
  @list.get(ended) is some(next) and next.from <= edition
}
