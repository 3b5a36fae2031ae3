// Reads a class from CSV. Each row is one of these, and they may come in any order:
//
//     project,NAME,CAPACITY
//     project,NAME,CAPACITY,MINIMUM
//     student,NAME,FIRST CHOICE,SECOND CHOICE,...
import csv
import unicode
import ./roster { BadMinimum, Capacity, Refusal, Roster }
import ./spelling { visible_part }

pub data Mistake { line: Size, problem: Problem }

pub type Problem =
  | bad_csv(csv.ErrorKind)
  | unknown_row
  | bad_project_row
  | bad_capacity(Text)
  | bad_minimum(Text, BadMinimum)
  | refused(Refusal)

pub Mistake is Shown {
  fn text(self) -> Text {
    reason: Text = match @problem {
      :bad_csv(kind) => "{kind.message()}"
      :unknown_row => "a row must start with \"project,\" or \"student,\""
      :bad_project_row => "expected project,NAME,CAPACITY or project,NAME,CAPACITY,MINIMUM"
      :bad_capacity(cell) => "\"{cell}\" isn't a whole number of places from 0 to {Int.max_value()}"
      :bad_minimum(cell, reason) => "{reason}, and \"{cell}\" isn't"
      :refused(refusal) => refusal.text()
    }

    "line {@line}: {reason}"
  }
}

data StudentRow { line: Size, name: Text, choices: List<Text> }

pub fn parse(text: Str) -> Roster fails Mistake {
  var class = Roster.new(), students = List<StudentRow>(), reader = csv.reader(text, ',')
  while next_row(edit reader) {
    line = reader.line
    cells = reader.row.map(cell => "{unicode.trim(cell)}")
    if cells.all(is_blank) { continue }
    [kind, name, ..] = cells else fail Mistake { line, problem: :unknown_row }

    // A spreadsheet pads its short rows, and a form leaves a gap for a choice that was skipped.
    details = cells[2..].filter(cell => not is_blank(cell))
    match visible_part(kind).lower_ascii() {
      "project" => add_project(edit class, name, details) catch problem {
        fail Mistake { line, problem }
      }
      "student" => students.push(StudentRow { line, name, choices: details })
      else => fail Mistake { line, problem: :unknown_row }
    }
  }

  for row in students {
    class.add_student(row.name, row.choices) catch refusal {
      fail Mistake { line: row.line, problem: :refused(refusal) }
    }
  }

  class
}

fn is_blank(cell: Str) -> Bool { visible_part(cell).is_empty() }

fn next_row(edit reader: csv.Reader) -> Bool {
  reader.next() catch e { fail Mistake { line: e.line, problem: :bad_csv(e.kind) } }
}

fn add_project(edit class: Roster, name: Str, details: [Text]) {
  if details.size > 2 { fail Problem.bad_project_row }
  [cell, ..] = details else fail Problem.bad_project_row
  capacity = parse_capacity(cell) else fail Problem.bad_capacity(cell)
  class.add_project(name, capacity) catch refusal { fail Problem.refused(refusal) }
  if details.get(1) is some(minimum) { set_minimum(edit class, name, capacity, minimum) }
}

fn set_minimum(edit class: Roster, name: Str, capacity: Capacity, cell: Str) {
  minimum = visible_part(cell).to_int() else fail Problem.bad_minimum(cell, BadMinimum { capacity })
  class.set_minimum(name, minimum) catch failure {
    match failure {
      BadMinimum(reason) => fail Problem.bad_minimum(cell, reason)
      Refusal(refusal) => fail Problem.refused(refusal)
    }
  }
}

fn parse_capacity(cell: Str) -> Capacity? { Capacity.of(try visible_part(cell).to_int()) }
