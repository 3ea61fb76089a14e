// A species' size grades are known by their positions, and the biggest fish come first.

// This many fit in a byte, which keeps a list of every set of grades short.
pub const max_grades = 8
pub const set_count = 256

pub type Grade = Int where 0 <= it < max_grades

// Some of a species' grades, such as those that a buyer has ticked. Each has a bit.
pub data GradeSet { bits: u8 }

// The sets are numbered from 0 to `set_count`.
pub fn GradeSet.numbered(number: Int) -> GradeSet { GradeSet { bits: u8(number) } }

pub fn GradeSet.only(grade: Grade) -> GradeSet { GradeSet { bits: u8(1) << grade } }

pub fn GradeSet.of(grades: [Grade]) -> GradeSet {
  claim every grade in 0..max_grades { result.has(grade) == grades.has(grade) }

  var set = GradeSet { bits: 0 }
  for grade in grades { set = set.union(GradeSet.only(grade)) }
  set
}

pub fn GradeSet.has(self, grade: Grade) -> Bool { (@bits >> grade) & 1 == 1 }

// Whether this has every grade that `part` has.
pub fn GradeSet.covers(self, part: GradeSet) -> Bool { @bits & part.bits == part.bits }

pub fn GradeSet.union(self, other: GradeSet) -> GradeSet { GradeSet { bits: @bits | other.bits } }

pub fn GradeSet.intersection(self, other: GradeSet) -> GradeSet {
  GradeSet { bits: @bits & other.bits }
}

// Leaves out the grades that come before this position.
pub fn GradeSet.from(self, position: Int) -> GradeSet {
  require 0 <= position <= max_grades

  GradeSet { bits: @bits & u8.wrap(0xff << position) }
}

pub fn GradeSet.to_list(self) -> List<Grade> {
  claim every grade in 0..max_grades { result.has(grade) == @has(grade) }

  var grades = List<Grade>()
  for grade in 0..max_grades {
    if @has(grade) { grades.push(grade) }
  }

  grades
}
