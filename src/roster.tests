pub fn two_projects() -> Roster {
  var roster = Roster.new()
  roster.add_project("Chat", 2)
  roster.add_project(" Café ", 0)
  roster
}

test "a ranking finds projects whatever their case, spacing or way of writing an accent" {
  var roster = two_projects()
  roster.add_student(" Ann", ["CAFE\u{301}", "chat "])
  expect roster.projects[1] == Project { name: "Café", capacity: 0 }
  expect roster.students == [Student { name: "Ann", ranking: [1, 0] }]
}

test "nobody can enter twice" {
  var roster = two_projects()
  roster.add_student("Ann", [])
  expect roster.add_student("ANN", ["Chat"]) fails :duplicate_student("ANN")
  expect roster.add_project("chat", 1) fails :duplicate_project("chat")
}

test "a blank name is refused" {
  var roster = two_projects()
  expect roster.add_project(" ", 1) fails :blank_name
  expect roster.add_student("", []) fails :blank_name
}

test "a student whose ranking was refused can try again" {
  var roster = two_projects()
  expect roster.add_student("Ann", ["Chat", "Chta"]) fails :unknown_project("Chta")
  expect roster.add_student("Ann", ["Chat", "chat"]) fails :ranked_twice("chat")
  roster.add_student("Ann", ["Chat"])
  expect roster.students == [Student { name: "Ann", ranking: [0] }]
}

test "a minimum is from 1 to the capacity of a project that was added" {
  var roster = two_projects()
  roster.set_minimum(" chat", 2)
  expect roster.set_minimum("Chat", each(-1, 0, 3)) fails BadMinimum { capacity: 2 }
  expect roster.set_minimum("Café", 1) fails BadMinimum { capacity: 0 }
  expect roster.set_minimum("Chta", 1) fails Refusal.unknown_project("Chta")
  expect roster.minimums == [2, 1]
}
