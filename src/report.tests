import json
import ./sample_text { AwkwardText, is_invisible, is_white_space, spell }
import ./samples { class_with_minimums, closed_by_hand, roster_of }

// What someone would type after reading the text. They can't see invisible characters, count
// spaces or tell one kind of space from another.
fn as_seen(text: Str) -> Text {
  var seen = ""
  for char in text.chars {
    if not is_invisible(char) {
      seen.push_char(if is_white_space(char) { ' ' } else { char })
    }
  }

  unicode.words(seen).join(" ")
}

fn unquoted(shown: Str) -> Text {
  if shown.starts_with(`"`) { json.decode<Text>(shown) } else { shown }
}

// Only printable ASCII looks the same in every font. No two seeds can share a line that gives each
// of them back.
fn check_seed_line(seed: Str) {
  line = of_draw(Lottery(Odds(roster_of([1], [[0], [0]]))), seed).lines()[0]
  expect line.bytes.all(byte => byte is ' '..='~')
  expect unquoted(as_seen(line.trim_prefix("Seed"))) == seed
}

test "whoever reads a draw can tell exactly what its seed was" (pieces: AwkwardText) {
  check_seed_line(spell(pieces))
}

test "every character can be read back from a seed" {
  set_time_limit(120s)
  for plane in 0..=16 {
    var seed = ""
    for code in plane * 0x10000..(plane + 1) * 0x10000 {
      if Char.of(u32(code)) is some(char) { seed.push_char(char) }
    }

    check_seed_line(seed)
  }
}

fn lottery_for(project: Str, students: [Text]) -> Lottery {
  var roster = Roster.new()
  roster.add_project(project, 1)
  for student in students { roster.add_student(student, [project]) }
  Lottery(Odds(roster))
}

test "a name can't pass for two students, or for having no place" {
  expected = """
    Assignment 1: chance 1/2, tickets 0 to 0
      "(no place)"  "Lee; Ann"
      (no place)    Bo

    Assignment 2: chance 1/2, tickets 1 to 1
      "(no place)"  Bo
      (no place)    "Lee; Ann"

    """
  expect of_lottery(lottery_for("(no place)", ["Lee; Ann", "Bo"])) == expected
}

// Returns the names that a reader finds in a report's first row, between the given cells.
fn names_between(report: Str, before: Str, after: Str) -> List<Text> {
  shown = as_seen(report.lines()[1]).trim_prefix(before).trim_suffix(after)
  if shown == "(no place)" { return [] }
  if shown.starts_with(`"`) { return [as_seen(unquoted(shown))] }
  shown.split(';').map(as_seen)
}

test "whoever reads a report finds each name as it was given" (pieces: AwkwardText) {
  name = spell(pieces)
  expected = [as_seen(name)]
  if expected[0].is_empty() { return }

  student = lottery_for("Chat", [name])
  expect names_between(of_odds(student.odds), "", " Chat 100.0% 1") == expected
  expect names_between(of_lottery(student), "Chat ", "") == expected
  (_, table) = of_draw(student, "1").cut_text("\n\n")
  expect names_between(table else "", "", " Chat Chat 100.0% 1") == expected

  project = lottery_for(name, ["Ann"])
  expect names_between(of_odds(project.odds), "Ann ", " 100.0% 1") == expected
  expect names_between(of_lottery(project), "", " Ann") == expected
  expect names_between(of_projects(project.odds), "", " 1 - 1 1") == expected
}

test "an ordinary name isn't quoted" {
  name = each("Lee, Ann", `Bob "Bo" O'Neil (TA)`, "山田\u{3000}太郎", "علی\u{200c}رضا")
  expect of_lottery(lottery_for("Chat", [name])).lines()[1] == "  Chat  {name}"
}

test "a closed project's name is shown as it is in the odds" (pieces: AwkwardText) {
  name = spell(pieces)
  if as_seen(name).is_empty() { return }

  var roster = Roster.new()
  roster.add_project(name, 2)
  roster.set_minimum(name, 2)
  roster.add_student("Ann", [name])
  lines = of_odds(Odds(roster)).lines()
  shown = lines[0].strip_prefix("Closed: ") else panic("it closed")
  expect lines[1].is_empty() and lines[3].starts_with("Ann      {shown}  ")
}

test "after the closed projects comes what a capacity of 0 would give" (seed: Int) {
  lottery = Lottery(Odds(class_with_minimums(seed)))
  closed = lottery.odds.closed_projects()
  by_hand = Lottery(Odds(closed_by_hand(lottery.odds.roster, closed)))
  names = closed.map(project => "p{project}")
  start: Text = if names.is_empty() { "" } else { "Closed: {names.join("; ")}\n\n" }
  expect of_odds(lottery.odds) == start + of_odds(by_hand.odds)
  expect of_lottery(lottery) == start + of_lottery(by_hand)
  expect of_draw(lottery, "7") == start + of_draw(by_hand, "7")
}
