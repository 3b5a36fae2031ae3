// Classes for the tests of several modules.
import big { Nat }
import random
import ./roster { Roster }

// The projects are called p0, p1 and so on, and the students s0, s1 and so on.
pub fn roster_of(capacities: [Int], rankings: [List<Int>]) -> Roster {
  var roster = Roster.new()
  for project, capacity in capacities { roster.add_project("p{project}", capacity) }
  for student, ranking in rankings {
    roster.add_student("s{student}", ranking.map(project => "p{project}"))
  }

  roster
}

// A small class, which may have no students, no projects, projects with no places, and rankings
// that are empty, partial or copied from a classmate.
pub fn small_class(seed: Int) -> Roster {
  var rng = random.new(seed), capacities = List<Int>(), rankings = List<List<Int>>()
  for _ in 0..rng.below(7) { capacities.push(rng.below(4)) }
  for student in 0..rng.below(13) {
    if student > 0 and rng.chance(0.25) {
      rankings.push(rankings[rng.below(student)])
    } else {
      length = if rng.chance(0.5) { capacities.size } else { rng.between(0, capacities.size) }
      rankings.push(rng.sample(List.filled_by(capacities.size, project => Int(project)), length))
    }
  }

  roster_of(capacities, rankings)
}

pub fn with_minimums(take roster: Roster, minimums: [Int]) -> Roster {
  for project, minimum in minimums {
    if minimum > 1 { roster.set_minimum("p{project}", minimum) }
  }

  roster
}

// A small class whose minimums are hard to reach, so that projects close, tie and reopen.
pub fn class_with_minimums(seed: Int) -> Roster {
  var rng = random.new(seed), capacities = List<Int>(), minimums = List<Int>()
  for _ in 0..rng.between(2, 7) {
    capacity = rng.below(6)
    capacities.push(capacity)
    minimums.push(max(capacity - rng.below(3), 1))
  }

  var rankings = List<List<Int>>()
  for _ in 0..rng.below(13) {
    length = rng.between(1, capacities.size)
    rankings.push(rng.sample(List.filled_by(capacities.size, project => Int(project)), length))
  }

  with_minimums(roster_of(capacities, rankings), minimums)
}

// The same sample with no minimums, and with a capacity of 0 for the closed projects.
pub fn closed_by_hand(roster: Roster, closed: [Size]) -> Roster {
  capacities = List.filled_by(roster.projects.size, at => {
    if closed.has(at) { 0 } else { Int(roster.projects[at].capacity) }
  })

  roster_of(capacities, roster.students.map(student => student.ranking.map(at => Int(at))))
}

// A class whose projects run out at so many different times that its chances outgrow 64 bits.
pub fn crowded_class() -> Roster {
  var rng = random.new(1), capacities = List<Int>(), rankings = List<List<Int>>()
  for _ in 0..50 { capacities.push(rng.between(1, 4)) }
  for _ in 0..150 {
    rankings.push(rng.sample(List.filled_by(50, project => Int(project)), 30))
  }

  roster_of(capacities, rankings)
}

// The rows of a class file that gives this class.
pub fn rows_of(class: Roster) -> List<Text> {
  var rows = class.projects.map(project => "project,{project.name},{project.capacity}")
  for at, minimum in class.minimums {
    if minimum > 1 { rows[at].add(",{minimum}") }
  }

  for student in class.students {
    choices = student.ranking.map(project => ",{class.projects[project].name}")
    rows.push("student,{student.name}{choices.join("")}")
  }

  rows
}

pub fn table_of(rows: [List<u64>]) -> List<List<Nat>> {
  rows.map(cells => cells.map(cell => Nat.from_u64(cell)))
}

// Text that's hard to print, or that resembles the marks in a report.
pub type AwkwardText = List<Piece> where it.size <= 5
pub type Piece = awkward(Awkward) | other(Char)

pub table Awkward | spelling: Str {
  letter          | "a"
  space           | " "
  two_spaces      | "  "
  no_break_space  | "\u{a0}"
  blank_braille   | "\u{2800}"
  tab             | "\t"
  line_break      | "\n"
  zero_width      | "\u{200b}"
  direction_mark  | "\u{200e}"
  embedding       | "\u{202a}"
  annotation      | "\u{fff9}"
  tag             | "\u{e0041}"
  separator       | "; "
  no_place        | "(no place)"
  quote           | "\""
  backslash       | "\\"
}

pub fn spell(pieces: AwkwardText) -> Text {
  var text = ""
  for piece in pieces {
    match piece {
      :awkward(kind) => text.add(kind.spelling)
      :other(char) => text.push_char(char)
    }
  }

  text
}

// What counts as white space and as invisible. Each pair is a range's first and last character.
const white_space: List<(Int, Int)> = [
  (0x9, 0xd),
  (0x20, 0x20),
  (0x85, 0x85),
  (0xa0, 0xa0),
  (0x1680, 0x1680),
  (0x2000, 0x200a),
  (0x2028, 0x2029),
  (0x202f, 0x202f),
  (0x205f, 0x205f),
  (0x2800, 0x2800),
  (0x3000, 0x3000),
]

const invisible: List<(Int, Int)> = [
  (0xad, 0xad),
  (0x34f, 0x34f),
  (0x61c, 0x61c),
  (0x115f, 0x1160),
  (0x17b4, 0x17b5),
  (0x180b, 0x180f),
  (0x200b, 0x200f),
  (0x202a, 0x202e),
  (0x2060, 0x206f),
  (0x3164, 0x3164),
  (0xfe00, 0xfe0f),
  (0xfeff, 0xfeff),
  (0xffa0, 0xffa0),
  (0xfff0, 0xfffb),
  (0x1bca0, 0x1bca3),
  (0x1d173, 0x1d17a),
  (0xe0000, 0xe0fff),
]

fn is_among(ranges: [(Int, Int)], char: Char) -> Bool {
  ranges.any(((first, last)) => first <= Int(char) <= last)
}

pub fn is_white_space(char: Char) -> Bool { is_among(white_space, char) }

pub fn is_invisible(char: Char) -> Bool { is_among(invisible, char) }

// Any two numbers pick one of the characters in these ranges.
fn char_among(ranges: [(Int, Int)], range: u8, offset: u16) -> Char {
  (first, last) = ranges[Int(range) % ranges.size]
  Char.of(u32(first + Int(offset) % (last - first + 1))) else panic("a range has only characters")
}

pub fn invisible_char(range: u8, offset: u16) -> Char { char_among(invisible, range, offset) }

// A run of white space, which may have invisible characters anywhere in it.
pub data Gap { before: List<Blank>, space: (u8, u16), after: List<Blank> }
pub type Blank = space(u8, u16) | invisible(u8, u16)

pub fn Gap.spelling(self) -> Text {
  var text = ""
  for blank in @before + [Blank.space(@space.0, @space.1)] + @after {
    text.push_char(match blank {
      :space(range, offset) => char_among(white_space, range, offset)
      :invisible(range, offset) => invisible_char(range, offset)
    })
  }

  text
}
