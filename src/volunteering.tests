fn with_projects(names: [Text]) -> Roster {
  var roster = Roster.new()
  for name in names { roster.add_project(name, 1) }
  roster
}

fn Roster.spelled_rankings(self) -> List<Text> {
  @students.map(student => student.ranking.map(project => @projects[project].name).join(" "))
}

test "a volunteer's own choices are followed by the projects that the fewest students list" {
  var roster = with_projects(["Chat", "Game", "Maps", "Quiz"])
  roster.add_student("Ann", ["Game", "Chat"])
  roster.add_student("Bo", ["Chat", "Game", "Maps"])
  roster.add_student("Cy", ["Chat"])
  complete_rankings(edit roster, [0, 2])
  expect roster.spelled_rankings()
    == ["Game Chat Quiz Maps", "Chat Game Maps", "Chat Quiz Maps Game"]
}

test "what's added for one volunteer doesn't count toward the next one's order" {
  var roster = with_projects(["Chat", "Game"])
  roster.add_student("Ann", ["Chat"])
  roster.add_student("Bo", [])
  complete_rankings(edit roster, [0, 1])
  expect roster.spelled_rankings() == ["Chat Game", "Game Chat"]
}

test "projects that are listed equally often are added in the order of their names" {
  var roster = with_projects(["Maps", "\u{200b}chat", "Quiz", "game"])
  roster.add_student("Ann", [])
  complete_rankings(edit roster, [0])
  expect roster.spelled_rankings() == ["\u{200b}chat game Maps Quiz"]
}

test "a dotless i, and a capital with a dot, keep their own places in that order" {
  var roster = with_projects(["Sınav", "Sİmge", "Sz", "Site"])
  roster.add_student("Ann", [])
  complete_rankings(edit roster, [0])
  expect roster.spelled_rankings() == ["Site Sİmge Sz Sınav"]
}

// Otherwise a cell could be neither the word nor the name of a project called Any, or be both.
test "a cell is the word exactly if it's the same name as Any" {
  plane = each(0..=16)
  var wrong = List<Text>()
  for code in plane * 0x10000..(plane + 1) * 0x10000 {
    char = Char.of(u32(code)) else continue
    for cell in ["{char}ny", "A{char}y", "aN{char}", "an{char}Y"] {
      if spelling.is_keyword(cell, word) != (spelling.key(cell) == "any") { wrong.push(cell) }
    }
  }

  expect wrong == []
}
