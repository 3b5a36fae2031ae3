import ./roster { Project, Student }

test "a spreadsheet's export is read, with its padding, quotes and byte-order mark" {
  rows: List<Text> = [
    `Student,"Lee, Ann",Maps,, chat`,
    ",,,,",
    "",
    "Project, Chat , 2 ,,",
    "project,Maps,0,,",
    "student,Bo",
  ]
  class = parse("\u{feff}{rows.join("\r\n")}")
  expect class.projects
    == [Project { name: "Chat", capacity: 2 }, Project { name: "Maps", capacity: 0 }]
  expect class.students
    == [Student { name: "Lee, Ann", ranking: [1, 0] }, Student { name: "Bo", ranking: [] }]
}

fn complaint(second_line: Str) -> Text {
  _ = parse("project,Chat,1\n{second_line}\n") catch mistake { return mistake.text() }
  "accepted"
}

test "a mistake is explained, with its line" {
  expect complaint("mentor,Ann") == `line 2: a row must start with "project," or "student,"`
  expect complaint("student;Ann") == `line 2: a row must start with "project," or "student,"`
  expect complaint("project,Maps") == "line 2: expected project,NAME,CAPACITY"
  expect complaint("project,Maps,1,000") == "line 2: expected project,NAME,CAPACITY"
  expect complaint("project,chat,1") == `line 2: there's already a project called "chat"`
  expect complaint("student,,Chat") == "line 2: a name can't be blank"
  expect complaint("student,Ann,Chta") == `line 2: there's no project called "Chta"`
  expect complaint("student,Ann,Chat,Chat") == `line 2: "Chat" is ranked twice`
  expect complaint("student,Ann\nstudent,ann") == `line 3: there's already a student called "ann"`
  expect complaint(`student,"Ann`) == "line 2: a quote isn't closed"
}

test "a capacity is a whole number that isn't negative" {
  cell = each("-1", "1.5", "two", "9223372036854775808")
  expect parse("project,Chat,{cell}") fails Mistake { line: 1, problem: :bad_capacity(_) }
}

test "a damaged file is read or refused, and never panics" (position: u8, byte: u8) {
  var input = copy "project,a,1\nproject,\"b\",2\nstudent,c,b,a\n".bytes
  input[Int(position) % input.size] = byte
  _ = parse(input.utf8_lossy()) catch mistake { expect 1 <= mistake.line <= 4 }
}
