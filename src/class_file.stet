// Reads a class from CSV. Each row is one of these, and they may come in any order:
//
//     project,NAME,CAPACITY
//     project,NAME,CAPACITY,MINIMUM
//     student,NAME,FIRST CHOICE,SECOND CHOICE,...
//
// A student's last choice may be the word `any`, whose rule is in volunteering.stet.
import csv
import unicode
import ./roster { BadMinimum, Capacity, Refusal, Roster, spells_out }
import ./spelling { is_blank, visible_part }
import ./volunteering { Choices }

pub data Mistake { line: Size, problem: Problem }

pub type Problem =
  | bad_csv(csv.ErrorKind)
  | unknown_row
  | bad_project_row
  | bad_capacity(Text)
  | bad_minimum(Text, BadMinimum)
  | any_not_last
  | refused(Refusal)

pub Mistake is Shown {
  fn text(self) -> Text {
    reason: Text = match @problem {
      :bad_csv(kind) => "{kind.message()}"
      :unknown_row => "a row must start with \"project,\" or \"student,\""
      :bad_project_row => "expected project,NAME,CAPACITY or project,NAME,CAPACITY,MINIMUM"
      :bad_capacity(cell) => "\"{cell}\" isn't a whole number of places from 0 to {Int.max_value()}"
      :bad_minimum(cell, reason) => "{reason}, and \"{cell}\" isn't"
      :any_not_last => "\"any\" must be the last choice"
      :refused(refusal) => refusal.text()
    }

    "line {@line}: {reason}"
  }
}

data StudentRow { line: Size, name: Text, choices: List<Text> }

pub fn parse(text: Str) -> Roster fails Mistake {
  unmarked = without_byte_order_marks(text)
  var class = Roster.new(), students = List<StudentRow>(), reader = csv.reader(unmarked, ',')
  while next_row(edit reader) {
    line = reader.line
    cells = reader.row.map(cell => "{unicode.trim(cell)}")
    if cells.all(is_blank) { continue }
    [kind, name, ..] = cells else fail Mistake { line, problem: :unknown_row }

    // A spreadsheet pads its short rows, and a form leaves a gap for a choice that was skipped.
    details = cells[2..].filter(cell => not is_blank(cell))
    match visible_part(kind).lower_ascii() {
      "project" => add_project(edit class, name, details) catch problem {
        fail Mistake { line, problem }
      }
      "student" => students.push(StudentRow { line, name, choices: details })
      else => fail Mistake { line, problem: :unknown_row }
    }
  }

  add_students(edit class, students)
  class
}

// Joined exports have a mark where each one began, and the reader only skips the file's first. A
// mark inside a quoted cell is part of that cell, even at the start of a line.
fn without_byte_order_marks(text: Str) -> Text {
  var unmarked = "", is_row_start = true, is_in_quotes = false
  for char in text.chars {
    if is_row_start and char == '\u{feff}' { continue }
    unmarked.push_char(char)
    if char == '"' { is_in_quotes = not is_in_quotes }
    is_row_start = char == '\n' and not is_in_quotes
  }

  unmarked
}

fn add_students(edit class: Roster, rows: [StudentRow]) {
  proved require class.students.is_empty()
  claim class.projects == old class.projects and class.minimums == old class.minimums
  claim if succeeds {
    class.students.size == rows.size and every at, student in class.students {
      student.name == unicode.trim(rows[at].name)
        and volunteering.means(rows[at].choices, student.ranking, class.projects)
    }
  }

  is_offered = volunteering.is_offered(class.projects)
  var volunteers = List<Size>()
  for next, row in rows {
    invariant class.students.size == next and every student in volunteers { student < next }
    invariant every at, student in class.students {
      volunteers.has(at) == volunteering.volunteers(rows[at].choices, class.projects)
        and student.name == unicode.trim(rows[at].name)
        and spells_out(
          student.ranking,
          rows[at].choices[..volunteering.own_count(rows[at].choices, class.projects)],
          class.projects,
        )
    }

    choices = Choices(row.choices, is_offered)
    class.add_student(row.name, choices.own) catch refusal {
      fail Mistake { line: row.line, problem: :refused(refusal) }
    }

    match choices.ending {
      :no_word => {}
      :word_last => volunteers.push(next)
      :word_not_last => fail Mistake { line: row.line, problem: :any_not_last }
    }
  }

  volunteering.complete_rankings(edit class, volunteers)
}

fn next_row(edit reader: csv.Reader) -> Bool {
  reader.next() catch e { fail Mistake { line: e.line, problem: :bad_csv(e.kind) } }
}

fn add_project(edit class: Roster, name: Str, details: [Text]) {
  if details.size > 2 { fail Problem.bad_project_row }
  [cell, ..] = details else fail Problem.bad_project_row
  capacity = parse_capacity(cell) else fail Problem.bad_capacity(cell)
  class.add_project(name, capacity) catch refusal { fail Problem.refused(refusal) }
  if details.get(1) is some(minimum) { set_minimum(edit class, name, capacity, minimum) }
}

fn set_minimum(edit class: Roster, name: Str, capacity: Capacity, cell: Str) {
  minimum = visible_part(cell).to_int() else fail Problem.bad_minimum(cell, BadMinimum { capacity })
  class.set_minimum(name, minimum) catch failure {
    match failure {
      BadMinimum(reason) => fail Problem.bad_minimum(cell, reason)
      Refusal(refusal) => fail Problem.refused(refusal)
    }
  }
}

fn parse_capacity(cell: Str) -> Capacity? { Capacity.of(try visible_part(cell).to_int()) }
