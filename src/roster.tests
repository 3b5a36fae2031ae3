fn two_projects() -> Roster {
  var roster = Roster.new()
  roster.add_project("Chat", 2)
  roster.add_project(" Café ", 0)
  roster
}

test "a ranking finds projects whatever their case, spacing or way of writing an accent" {
  var roster = two_projects()
  roster.add_student(" Ann", ["CAFE\u{301}", "chat "])
  expect roster.projects[1] == Project { name: "Café", capacity: 0 }
  expect roster.students == [Student { name: "Ann", ranking: [1, 0] }]
}

test "nobody can enter twice" {
  var roster = two_projects()
  roster.add_student("Ann", [])
  expect roster.add_student("ANN", ["Chat"]) fails :duplicate_student("ANN")
  expect roster.add_project("chat", 1) fails :duplicate_project("chat")
}

test "a blank name is refused" {
  var roster = two_projects()
  expect roster.add_project(" ", 1) fails :blank_name
  expect roster.add_student("", []) fails :blank_name
}

test "a name that was pasted with an invisible character can't enter twice" {
  var roster = two_projects()
  roster.add_student("Ann", ["Chat"])
  expect roster.add_student("Ann\u{200e}", ["Chat"]) fails :duplicate_student(_)
}

test "a name that can't be seen is blank" {
  var roster = two_projects()
  expect roster.add_student("\u{200b}", ["Chat"]) fails :blank_name
}

test "any other character makes a different name" (char: Char) {
  if unicode.is_default_ignorable(char) { return }
  var roster = two_projects()
  roster.add_student("Ann", [])
  expect roster.add_student("An{char}n", []) succeeds
}

test "a student whose ranking was refused can try again" {
  var roster = two_projects()
  expect roster.add_student("Ann", ["Chat", "Chta"]) fails :unknown_project("Chta")
  expect roster.add_student("Ann", ["Chat", "chat"]) fails :ranked_twice("chat")
  roster.add_student("Ann", ["Chat"])
  expect roster.students == [Student { name: "Ann", ranking: [0] }]
}
