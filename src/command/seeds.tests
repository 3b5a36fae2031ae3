// How the command takes a seed, and prints it.
import server/scenarios
import /src/main { fair_odds, four_students, printed, refused }

test "there's no draw without a seed" with scenarios {
  expect fair_odds("draw class.csv", four_students) == refused(2, "--seed is needed (see --help)")

  option = each("--seed=''", "--seed='  '", "--seed '  '")
  expect fair_odds("draw class.csv {option}", four_students)
    == refused(2, "--seed: can't be blank (see --help)")
}

// The tickets were worked out in Python, from the recipe in README.md.
test "draw uses the seed exactly as it's typed, and quotes it if it's hard to read" with scenarios {
  (seed, shown, ticket) = each(
    ("Red 7", "Red 7", 38),
    ("07", "07", 95),
    ("e\u{301}", `"e\u0301"`, 22),
    (" Red 7", `" Red 7"`, 86),
    ("Red 7 ", `"Red 7 "`, 6),
    ("Red  7", `"Red \u00207"`, 9),
    ("Red 7\u{200e}", `"Red 7\u200e"`, 65),
    ("Red 7\r", `"Red 7\r"`, 35),
    ("Red\t7", `"Red\t7"`, 96),
    ("Red\u{a0}7", `"Red\u00a07"`, 16),
  )
  students = List.filled_by(97, student => "student,s{student},Chat\n")
  ended = fair_odds("draw class.csv --seed '{seed}'", "project,Chat,1\n{students.join("")}")
  expect ended.stdout.starts_with("Seed        {shown}\nTicket      {ticket}\n")
}

const three_for_one_place = """
  project,Game,1
  student,Ann,Game
  student,Bo,Game
  student,Cy,Game
  """

// The three draws that this class can have, after their Seed line.
const ann_wins = """
  Ticket      0
  Assignment  1 of 3

  Student  Place       Choice      Chance  Exactly
  Ann      Game        Game         33.3%  1/3
                       (no place)   66.7%  2/3
  Bo       (no place)  Game         33.3%  1/3
                       (no place)   66.7%  2/3
  Cy       (no place)  Game         33.3%  1/3
                       (no place)   66.7%  2/3

  """

const bo_wins = """
  Ticket      1
  Assignment  2 of 3

  Student  Place       Choice      Chance  Exactly
  Ann      (no place)  Game         33.3%  1/3
                       (no place)   66.7%  2/3
  Bo       Game        Game         33.3%  1/3
                       (no place)   66.7%  2/3
  Cy       (no place)  Game         33.3%  1/3
                       (no place)   66.7%  2/3

  """

const cy_wins = """
  Ticket      2
  Assignment  3 of 3

  Student  Place       Choice      Chance  Exactly
  Ann      (no place)  Game         33.3%  1/3
                       (no place)   66.7%  2/3
  Bo       (no place)  Game         33.3%  1/3
                       (no place)   66.7%  2/3
  Cy       Game        Game         33.3%  1/3
                       (no place)   66.7%  2/3

  """

test "seeds that look alike are printed differently, and keep their winners" with scenarios {
  dice = "4 1 6 2 5 3 3 6 1 2 4 6 5 1 3 2 6 4 5 2"
  (seed, shown, expected) = each<(Text, Text, Text)>(
    (dice, dice, bo_wins),
    (dice + "\u{2800}", `"` + dice + `\u2800"`, ann_wins),
    (dice + "\u{2800}\u{2800}\u{2800}", `"` + dice + `\u2800\u2800\u2800"`, cy_wins),
    (dice + "\u{1d159}", `"` + dice + `\ud834\udd59"`, ann_wins),
    ("Caf\u{e9}", `"Caf\u00e9"`, cy_wins),
    ("Cafe\u{301}", `"Cafe\u0301"`, bo_wins),
  )
  expect fair_odds("draw class.csv --seed '{seed}'", three_for_one_place)
    == printed("Seed        {shown}\n{expected}")
}

test "a seed's stray spaces can be counted in a draw" with scenarios {
  expect fair_odds("draw class.csv --seed ' 4  5'", three_for_one_place)
    == printed(`Seed        " 4 \u00205"` + "\n{cy_wins}")
}

test "reordering the rows can change the winner, under the same ticket" with scenarios {
  reordered = "project,Game,1\nstudent,Cy,Game\nstudent,Bo,Game\nstudent,Ann,Game\n"
  output = fair_odds("draw class.csv --seed ' 4  5'", reordered).stdout
  expect output.contains("Ticket      2\nAssignment  3 of 3\n")
  expect output.contains("\nAnn      Game  ")
}
