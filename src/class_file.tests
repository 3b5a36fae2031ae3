import random
import ./lottery { Lottery }
import ./odds { Odds }
import ./roster { Project, Student }
import ./sample_text { Gap, InvisibleChar }
import ./samples { class_with_minimums, crowded_class, rows_of, small_class }

pub type Outcome = accepted(Roster) | refused(Mistake)

pub fn outcome(file: Str) -> Outcome {
  class = parse(file) catch mistake { return :refused(mistake) }
  :accepted(class)
}

// What's left to compare when two files spell their names differently.
fn Outcome.without_names(self) -> Text {
  match self {
    :refused(mistake) => "refused at line {mistake.line}"
    :accepted(class) => {
      capacities = class.projects.map(each => each.capacity)
      "{capacities} {class.minimums} {class.students.map(each => each.ranking)}"
    }
  }
}

test "a spreadsheet's export is read, with its padding, quotes and byte-order mark" {
  rows: List<Text> = [
    `Student,"Lee, Ann",Maps,, chat`,
    ",,,,",
    "",
    "Project, Chat , 2 ,,",
    "project,Maps,0,,",
    "student,Bo",
  ]
  class = parse("\u{feff}{rows.join("\r\n")}")
  expect class.projects
    == [Project { name: "Chat", capacity: 2 }, Project { name: "Maps", capacity: 0 }]
  expect class.students
    == [Student { name: "Lee, Ann", ranking: [1, 0] }, Student { name: "Bo", ranking: [] }]
}

test "two exports can be joined, though each has a byte-order mark" {
  class = parse("\u{feff}project,Chat,1\r\n\u{feff}student,Ann,Chat\r\n")
  expect class.students == [Student { name: "Ann", ranking: [0] }]
}

// An export's rows, right and wrong. `#` stands for a number that keeps the names apart.
table Row        | spelling: Str {
  blank          | ""
  plain          | "student,Ann #,Chat"
  quoted         | `"student","Bo ""#""","Chat"`
  two_lines      | "\"student\",\"Cy\n\u{feff}\"\"#\"\"\r\n\u{feff}\",\"Chat\""
  unknown_choice | `"student","Dee","Chta"`
  stray_quote    | `student,E"li`
}

// An export may be empty, so several marks can come before one row.
data ExportedRow { row: Row, marks: MarkCount, ends_in_crlf: Bool }
type MarkCount = Int where 0 <= it <= 2

test "byte-order marks before any rows change neither the class, nor a mistake or its line" (
  rows: List<ExportedRow>,
) {
  var plain = "", joined = ""
  for at, ExportedRow { row, marks, ends_in_crlf } in rows {
    line = row.spelling.replace("#", "{at}") + if ends_in_crlf { "\r\n" } else { "\n" }
    plain.add(line)
    joined.add("\u{feff}".repeat(marks) + line)
  }

  expect outcome("{joined}project,Chat,1") == outcome("{plain}project,Chat,1")
}

test "a byte-order mark inside a quoted cell is kept, even at the start of a line" {
  expect parse("student,\"Ann\"\"\n\u{feff}Lee\"").students[0].name == "Ann\"\n\u{feff}Lee"
}

test "a quote is still stray after anything else, or after a mark in the middle of a row" {
  row = each(
    "student,\u{feff}\"Ann\"",
    " \u{feff}\"student\",Ann",
    "\u{feff} \"student\",Ann",
    "\u{200b}\"student\",Ann",
  )
  expect parse("\u{feff}student,\"Bo\nLee\"\n{row}") fails Mistake {
    line: 3,
    problem: :bad_csv(:bare_quote),
  }
}

test "a mistake is explained, with its line" {
  shapes = "project,NAME,CAPACITY or project,NAME,CAPACITY,MINIMUM"
  (rows, explanation) = each<(Text, Text)>(
    ("mentor,Ann", `line 2: a row must start with "project," or "student,"`),
    ("student;Ann", `line 2: a row must start with "project," or "student,"`),
    ("project,Maps", "line 2: expected {shapes}"),
    ("project,Maps,3,2,1", "line 2: expected {shapes}"),
    (
      "project,Maps,1,000",
      `line 2: a minimum must be a whole number from 1 to the capacity of 1, and "000" isn't`,
    ),
    (
      "project,Maps,two",
      `line 2: "two" isn't a whole number of places from 0 to 9223372036854775807`,
    ),
    ("project,chat,1", `line 2: there's already a project called "chat"`),
    ("student,,Chat", "line 2: a name can't be blank"),
    ("student,Ann,Chta", `line 2: there's no project called "Chta"`),
    ("student,Ann,Chat,Chat", `line 2: "Chat" is ranked twice`),
    ("student,Ann\nstudent,ann", `line 3: there's already a student called "ann"`),
    (`student,"Ann`, "line 2: a quote isn't closed"),
  )
  expect outcome("project,Chat,1\n{rows}\n") is :refused(mistake) and mistake.text() == explanation
}

test "a capacity is a whole number that isn't negative" {
  cell = each("-1", "1.5", "two", "9223372036854775808")
  expect parse("project,Chat,{cell}") fails Mistake { line: 1, problem: :bad_capacity(_) }
}

test "a project's row may end with a minimum, and blank cells are skipped" {
  class = parse("project,A,3,3\nproject,B,,4, , 2 ,\nproject,C,2,1\nproject,D,,3\nproject,E,0,")
  expect class.projects.map(project => project.capacity) == [3, 4, 2, 3, 0]
  expect class.minimums == [3, 2, 1, 1, 1]
}

test "a minimum is a whole number from 1 to the capacity" {
  cells = each("3,0", "3,-1", "3,4", "3,1.5", "3,two", "3,9223372036854775808", "0,1")
  expect parse("project,Chat,{cells}") fails Mistake { line: 1, problem: :bad_minimum(_, _) }
}

test "a damaged file is read or refused, and never panics" (position: u8, byte: u8) {
  var input = copy "project,a,1\nproject,\"b\",2\nstudent,c,b,a\n".bytes
  input[Int(position) % input.size] = byte
  _ = parse(input.utf8_lossy()) catch mistake { expect 1 <= mistake.line <= 4 }
}

test "a file means what it looks like, wherever it has an invisible character" (
  invisible: InvisibleChar,
) {
  last_rows: List<Text> = [
    "",
    " , ,",
    "student, Bo ,, Maps ,Chat",
    "student, Ann ",
    "student, ,Chat",
    "student,Bo,Chat,Chat",
    "student,Bo,Chat, Any ,",
    "student,Bo,any,Chat",
    "project, Chat ,1",
    "project,,1",
    "project,Quiz,12, 10 ,",
  ]
  for last_row in last_rows {
    file = "project,Chat,1\nproject,Maps, 12 ,\nstudent,Ann,Chat\n{last_row}"
    for at in 0..=file.size {
      marked = file[..at] + invisible.spelling() + file[at..]
      expect outcome(marked).without_names() == outcome(file).without_names()
    }
  }
}

test "a gap around a cell doesn't count, and a cell with only a gap is blank" (gap: Gap) {
  rows: List<Text> = [
    `"_","_"`,
    `"_project_","_Chat_","_","_3_","_2_","_"`,
    `"_project_","_Maps_","_1_"`,
    `"_student_","_Ann_","_","_Maps_","_any_","_"`,
  ]
  file = rows.join("\n").replace("_", gap.spelling())
  expect outcome(file).without_names() == "[3, 1] [2, 1] [[1, 0]]"
}

test "a class that's written out is read back the same" (seed: Int) {
  class = small_class(seed)
  read_back = parse(rows_of(class).join("\n"))
  expect read_back.projects == class.projects
  expect read_back.students == class.students
}

// Returns a quoted cell for a sample's name, such as p0, with one of the gaps after its letter.
fn respaced(name: Str, gaps: [Gap], edit rng: random.Rng) -> Text {
  "\"{name[..1]}{gaps[rng.below(gaps.size)].spelling()}{name[1..]}\""
}

test "the gaps in a class's names never change its lottery" (seed: Int, gaps: [Gap; 3]) {
  class = small_class(seed)
  var rng = random.new(seed), file = ""
  for project in class.projects {
    file.add("\nproject,{respaced(project.name, gaps, edit rng)},{project.capacity}")
  }

  for student in class.students {
    file.add("\nstudent,{respaced(student.name, gaps, edit rng)}")
    for at in student.ranking {
      file.add(",{respaced(class.projects[at].name, gaps, edit rng)}")
    }
  }

  expect Lottery(Odds(parse(file))).assignments == Lottery(Odds(class)).assignments
}

// Returns each student's chance of each project and of no place, and what closed, in name order.
fn chances_by_name(class: Roster) -> List<Text> {
  odds = Odds(class)
  var lines = odds.closed_projects().map(project => "closed {class.projects[project].name}")
  for at, student in class.students {
    lines.push("{student.name} no place {odds.chance_of_no_place(at)}")
    for place, project in class.projects {
      lines.push("{student.name} {project.name} {odds.chance(at, place)}")
    }
  }

  lines.sorted()
}

fn check_shuffled(class: Roster, seed: Int) { check_shuffled_rows(rows_of(class), class, seed) }

pub fn check_shuffled_rows(take rows: List<Text>, class: Roster, seed: Int) {
  var rng = random.new(seed)
  rng.shuffle(edit rows)
  expect chances_by_name(parse(rows.join("\n"))) == chances_by_name(class)
}

test "the order of the rows never changes the odds" (class_seed: Int, order_seed: Int) {
  check_shuffled(small_class(class_seed), order_seed)
}

test "the order of the rows never changes what closes" (class_seed: Int, order_seed: Int) {
  check_shuffled(class_with_minimums(class_seed), order_seed)
}

test "the order of the rows doesn't change a large class's odds" {
  check_shuffled(crowded_class(), 1)
}
