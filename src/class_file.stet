// Reads a class from CSV. Each row is one of these, and they may come in any order:
//
//     project,NAME,CAPACITY
//     project,NAME,CAPACITY,MINIMUM
//     student,NAME,FIRST CHOICE,SECOND CHOICE,...
//
// A last choice of `any` stands for all the projects that the student didn't name.
import csv
import unicode
import ./roster {
  BadMinimum, Capacity, Project, Refusal, Roster, Student, ranks_each_once, spells_out,
}
import ./spelling { visible_part }

pub data Mistake { line: Size, problem: Problem }

pub type Problem =
  | bad_csv(csv.ErrorKind)
  | unknown_row
  | bad_project_row
  | bad_capacity(Text)
  | bad_minimum(Text, BadMinimum)
  | any_not_last
  | refused(Refusal)

pub Mistake is Shown {
  fn text(self) -> Text {
    reason: Text = match @problem {
      :bad_csv(kind) => "{kind.message()}"
      :unknown_row => "a row must start with \"project,\" or \"student,\""
      :bad_project_row => "expected project,NAME,CAPACITY or project,NAME,CAPACITY,MINIMUM"
      :bad_capacity(cell) => "\"{cell}\" isn't a whole number of places from 0 to {Int.max_value()}"
      :bad_minimum(cell, reason) => "{reason}, and \"{cell}\" isn't"
      :any_not_last => "\"any\" must be the last choice"
      :refused(refusal) => refusal.text()
    }

    "line {@line}: {reason}"
  }
}

data StudentRow { line: Size, name: Text, choices: List<Text> }

// The row's choices come first, in its order. Every other project follows if it ends with the word
// `any`, and otherwise nothing does.
spec fn StudentRow.is_read_as(self, student: Student, projects: [Project]) -> Bool {
  own = @choices[..@own_count(projects)]
  student.name == unicode.trim(@name)
    and own.size <= student.ranking.size
    and spells_out(student.ranking[..own.size], own, projects)
    and if @volunteers(projects) {
      ranks_each_once(student.ranking, projects.size)
    } else {
      student.ranking.size == own.size
    }
}

spec fn StudentRow.own_count(self, projects: [Project]) -> Int {
  claim 0 <= result <= @choices.size

  if @volunteers(projects) { @choices.size - 1 } else { @choices.size }
}

spec fn StudentRow.volunteers(self, projects: [Project]) -> Bool {
  @choices.last() is some(last)
    and spelling.key(last) == "any"
    and every project in projects { spelling.key(project.name) != "any" }
}

pub fn parse(text: Str) -> Roster fails Mistake {
  unmarked = without_byte_order_marks(text)
  var class = Roster.new(), students = List<StudentRow>(), reader = csv.reader(unmarked, ',')
  while next_row(edit reader) {
    line = reader.line
    cells = reader.row.map(cell => "{unicode.trim(cell)}")
    if cells.all(is_blank) { continue }
    [kind, name, ..] = cells else fail Mistake { line, problem: :unknown_row }

    // A spreadsheet pads its short rows, and a form leaves a gap for a choice that was skipped.
    details = cells[2..].filter(cell => not is_blank(cell))
    match visible_part(kind).lower_ascii() {
      "project" => add_project(edit class, name, details) catch problem {
        fail Mistake { line, problem }
      }
      "student" => students.push(StudentRow { line, name, choices: details })
      else => fail Mistake { line, problem: :unknown_row }
    }
  }

  add_students(edit class, students)
  class
}

// Joined exports have a mark where each one began, and the reader only skips the file's first. A
// mark inside a quoted cell is part of that cell, even at the start of a line.
fn without_byte_order_marks(text: Str) -> Text {
  var unmarked = "", is_row_start = true, is_in_quotes = false
  for char in text.chars {
    if is_row_start and char == '\u{feff}' { continue }
    unmarked.push_char(char)
    if char == '"' { is_in_quotes = not is_in_quotes }
    is_row_start = char == '\n' and not is_in_quotes
  }

  unmarked
}

fn add_students(edit class: Roster, rows: [StudentRow]) {
  proved require class.students.is_empty()
  claim class.projects == old class.projects and class.minimums == old class.minimums
  claim if succeeds {
    class.students.size == rows.size
      and every at, row in rows { row.is_read_as(class.students[at], class.projects) }
  }

  // A project called Any keeps its name, as such a class may have been published before the word
  // had a meaning, and its draws mustn't change.
  is_word_free = not class.projects.any(project => is_any(project.name))
  var is_volunteer = List<Bool>()
  for done, row in rows {
    invariant class.students.size == is_volunteer.size == done
    invariant every at, student in class.students {
      is_volunteer[at] == rows[at].volunteers(class.projects)
        and student.name == unicode.trim(rows[at].name)
        and spells_out(
          student.ranking,
          rows[at].choices[..rows[at].own_count(class.projects)],
          class.projects,
        )
    }

    volunteers = is_word_free and row.choices.last() is some(last) and is_any(last)
    own_choices = if volunteers { row.choices[..row.choices.size - 1] } else { row.choices[..] }
    class.add_student(row.name, own_choices) catch refusal {
      fail Mistake { line: row.line, problem: student_problem(refusal) }
    }

    is_volunteer.push(volunteers)
  }

  class.complete_rankings(is_volunteer)
}

// An `any` that isn't last is taken for a project's name, and isn't found.
fn student_problem(refusal: Refusal) -> Problem {
  if refusal is :unknown_project(name) and is_any(name) { :any_not_last } else { :refused(refusal) }
}

fn is_any(cell: Str) -> Bool { spelling.key(cell) == "any" }

fn is_blank(cell: Str) -> Bool { visible_part(cell).is_empty() }

fn next_row(edit reader: csv.Reader) -> Bool {
  reader.next() catch e { fail Mistake { line: e.line, problem: :bad_csv(e.kind) } }
}

fn add_project(edit class: Roster, name: Str, details: [Text]) {
  if details.size > 2 { fail Problem.bad_project_row }
  [cell, ..] = details else fail Problem.bad_project_row
  capacity = parse_capacity(cell) else fail Problem.bad_capacity(cell)
  class.add_project(name, capacity) catch refusal { fail Problem.refused(refusal) }
  if details.get(1) is some(minimum) { set_minimum(edit class, name, capacity, minimum) }
}

fn set_minimum(edit class: Roster, name: Str, capacity: Capacity, cell: Str) {
  minimum = visible_part(cell).to_int() else fail Problem.bad_minimum(cell, BadMinimum { capacity })
  class.set_minimum(name, minimum) catch failure {
    match failure {
      BadMinimum(reason) => fail Problem.bad_minimum(cell, reason)
      Refusal(refusal) => fail Problem.refused(refusal)
    }
  }
}

fn parse_capacity(cell: Str) -> Capacity? { Capacity.of(try visible_part(cell).to_int()) }
