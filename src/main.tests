// These tests run the real main on a simulated machine.
import server/scenarios { CommandResult, run_command, start_command, write_file }

// Runs a command line in a folder where class.csv holds the given text.
fn fair_odds(arguments: Str, class: Str) -> CommandResult {
  var ended = CommandResult {}
  scenarios.run(main, autostart: false, () => {
    write_file("class.csv", class)
    ended = run_command(arguments)
  })

  ended
}

fn printed(output: Str) -> CommandResult { CommandResult { stdout: output } }

fn refused(exit_code: u8, message: Str) -> CommandResult {
  CommandResult { exit_code, stderr: "fair-odds: {message}\n" }
}

const every_command: List<Text> = ["projects", "odds", "lottery", "draw --seed 1"]

const four_students = """
  project,Chat,1
  project,Maps,1
  student,Ann,Chat,Maps
  student,Bo,Chat
  student,Cy,Maps,Chat
  student,Dee
  """

test "odds shows each student's chances, in the order of their ranking" with scenarios {
  expected = """
    Student  Choice      Chance  Exactly
    Ann      Chat         50.0%  1/2
             Maps         25.0%  1/4
             (no place)   25.0%  1/4
    Bo       Chat         50.0%  1/2
             (no place)   50.0%  1/2
    Cy       Maps         75.0%  3/4
             Chat          0.0%  0
             (no place)   25.0%  1/4
    Dee      (no place)  100.0%  1

    """
  expect fair_odds("odds class.csv", four_students) == printed(expected)
}

test "lottery lists the assignments with their chances and tickets" with scenarios {
  expected = """
    Assignment 1: chance 1/2, tickets 0 to 1
      Chat        Ann
      Maps        Cy
      (no place)  Bo; Dee

    Assignment 2: chance 1/4, tickets 2 to 2
      Chat        Bo
      Maps        Cy
      (no place)  Ann; Dee

    Assignment 3: chance 1/4, tickets 3 to 3
      Chat        Bo
      Maps        Ann
      (no place)  Cy; Dee

    """
  expect fair_odds("lottery class.csv", four_students) == printed(expected)
}

test "draw shows each student their place beside their odds" with scenarios {
  expected = """
    Seed        4 1 6 2
    Ticket      1
    Assignment  1 of 3

    Student  Place       Choice      Chance  Exactly
    Ann      Chat        Chat         50.0%  1/2
                         Maps         25.0%  1/4
                         (no place)   25.0%  1/4
    Bo       (no place)  Chat         50.0%  1/2
                         (no place)   50.0%  1/2
    Cy       Maps        Maps         75.0%  3/4
                         Chat          0.0%  0
                         (no place)   25.0%  1/4
    Dee      (no place)  (no place)  100.0%  1

    """
  expect fair_odds("draw class.csv --seed '4 1 6 2'", four_students) == printed(expected)
}

// The tickets were worked out in Python, from the recipe in README.md.
test "draw uses the seed exactly as it's typed, and quotes it if it's hard to read" with scenarios {
  (seed, shown, ticket) = each(
    ("Red 7", "Red 7", 38),
    ("07", "07", 95),
    ("e\u{301}", `"e\u0301"`, 22),
    (" Red 7", `" Red 7"`, 86),
    ("Red 7 ", `"Red 7 "`, 6),
    ("Red  7", `"Red \u00207"`, 9),
    ("Red 7\u{200e}", `"Red 7\u200e"`, 65),
    ("Red 7\r", `"Red 7\r"`, 35),
    ("Red\t7", `"Red\t7"`, 96),
    ("Red\u{a0}7", `"Red\u00a07"`, 16),
  )
  students = List.filled_by(97, student => "student,s{student},Chat\n")
  ended = fair_odds("draw class.csv --seed '{seed}'", "project,Chat,1\n{students.join("")}")
  expect ended.stdout.starts_with("Seed        {shown}\nTicket      {ticket}\n")
}

const three_for_one_place = """
  project,Game,1
  student,Ann,Game
  student,Bo,Game
  student,Cy,Game
  """

test "seeds that look alike are printed differently, and keep their winners" with scenarios {
  dice = "4 1 6 2 5 3 3 6 1 2 4 6 5 1 3 2 6 4 5 2"
  (seed, shown, ticket) = each<(Text, Text, Int)>(
    (dice, dice, 1),
    (dice + "\u{2800}", `"` + dice + `\u2800"`, 0),
    (dice + "\u{2800}\u{2800}\u{2800}", `"` + dice + `\u2800\u2800\u2800"`, 2),
    (dice + "\u{1d159}", `"` + dice + `\ud834\udd59"`, 0),
    ("Caf\u{e9}", `"Caf\u00e9"`, 2),
    ("Cafe\u{301}", `"Cafe\u0301"`, 1),
  )
  places = List.filled_by(3, student => if student == ticket { "Game      " } else { "(no place)" })
  expected = """
    Seed        {shown}
    Ticket      {ticket}
    Assignment  {ticket + 1} of 3

    Student  Place       Choice      Chance  Exactly
    Ann      {places[0]}  Game         33.3%  1/3
                         (no place)   66.7%  2/3
    Bo       {places[1]}  Game         33.3%  1/3
                         (no place)   66.7%  2/3
    Cy       {places[2]}  Game         33.3%  1/3
                         (no place)   66.7%  2/3

    """
  expect fair_odds("draw class.csv --seed '{seed}'", three_for_one_place) == printed(expected)
}

test "there's no draw without a seed" with scenarios {
  expect fair_odds("draw class.csv", four_students) == refused(2, "--seed is needed (see --help)")
  expect fair_odds("draw class.csv --seed='{each("", "  ")}'", four_students)
    == refused(2, "--seed: can't be blank (see --help)")
}

test "every command takes an empty class, and lets no name control the terminal" with scenarios {
  class = each("", "project,A\u{1b}[2J,1\nstudent,B\u{1b}[2J,A\u{1b}[2J")
  ended = fair_odds("{each(every_command)} class.csv", class)
  expect ended.exit_code == 0 and not ended.stdout.contains("\u{1b}")
}

test "a mistake in the class exits with 1, and a file that can't be read with 2" with scenarios {
  expect fair_odds("odds class.csv", "{four_students}\nstudent,Eli,Mpas")
    == refused(1, `line 7: there's no project called "Mpas"`)
  expect fair_odds("odds x", four_students) == refused(2, `"x": no such file or folder`)
}

test "a reader that goes away ends the tool with 141" with scenarios {
  scenarios.run(main, autostart: false, files: [("class.csv", four_students)], () => {
    process = start_command("odds class.csv")
    process.close_output()
    expect process.wait_for_exit(1m) == 141
  })
}

test "a student can't enter again with another gap in their name" with scenarios {
  again = each("Ann\u{a0}Lee", "Ann  Lee", "Ann\tLee", "ANN \u{200b} lee")
  start = "project,Chat app,1\nstudent,Ann Lee,Chat app\n"
  repeat = "student,{again},Chat app\n"
  classmate = "student,Bo,Chat app\n"
  reason = "there's already a student called \"{again}\""
  expect fair_odds("odds class.csv", start + repeat + classmate) == refused(1, "line 3: {reason}")
  expect fair_odds("odds class.csv", start + classmate + repeat) == refused(1, "line 4: {reason}")
}

test "a project can't be entered or ranked again with another gap in its name" with scenarios {
  entered_twice = """
    project,Chat app,1
    project,Chat  app,1
    student,Ann,Chat app
    student,Bo,Chat  app
    """
  expect fair_odds("odds class.csv", entered_twice)
    == refused(1, `line 2: there's already a project called "Chat  app"`)

  ranked_twice = "project,Chat app,1\nstudent,Ann,Chat app,Chat\u{3000}app\n"
  expect fair_odds("odds class.csv", ranked_twice)
    == refused(1, "line 2: \"Chat\u{3000}app\" is ranked twice")
}

test "a choice finds its project across a no-break space, a tab or a line break" with scenarios {
  class = """
    project,Chat app,1
    student,Ann,Chat\u{a0}app
    student,Bo,chat \tapp
    student,Cy,"Chat\napp"
    """
  expected = """
    Student  Choice      Chance  Exactly
    Ann      Chat app     33.3%  1/3
             (no place)   66.7%  2/3
    Bo       Chat app     33.3%  1/3
             (no place)   66.7%  2/3
    Cy       Chat app     33.3%  1/3
             (no place)   66.7%  2/3

    """
  expect fair_odds("odds class.csv", class) == printed(expected)
}

test "a name is printed with the gaps that its own row has" with scenarios {
  class = "project,Chat  app,1\nstudent,Ann\u{a0}Lee,Chat app\n"
  expected = "Student  Choice     Chance  Exactly\nAnn\u{a0}Lee  Chat  app  100.0%  1\n"
  expect fair_odds("odds class.csv", class) == printed(expected)
}

test "the gaps in a choice don't change the draw" with scenarios {
  class = """
    project,Chat app,1
    project,Game,2
    project,Weather,2
    student,Ann,Chat app,Game,Weather
    student,Bo,Chat{each(" ", "\u{a0}")}app,Game,Weather
    student,Cy,Chat app,Weather
    student,Dee,Game,Chat{each(" ", "  ")}app
    student,Eli,Game,Weather
    """
  expected = """
    Seed        7
    Ticket      0
    Assignment  1 of 3

    Student  Place     Choice      Chance  Exactly
    Ann      Chat app  Chat app     33.3%  1/3
                       Game         33.3%  1/3
                       Weather      33.3%  1/3
    Bo       Game      Chat app     33.3%  1/3
                       Game         33.3%  1/3
                       Weather      33.3%  1/3
    Cy       Weather   Chat app     33.3%  1/3
                       Weather      66.7%  2/3
    Dee      Game      Game         66.7%  2/3
                       Chat app      0.0%  0
                       (no place)   33.3%  1/3
    Eli      Weather   Game         66.7%  2/3
                       Weather      33.3%  1/3

    """
  expect fair_odds("draw class.csv --seed 7", class) == printed(expected)
}

test "names that only look alike are different students" with scenarios {
  class = """
    project,Game,4
    student,Le An,Game
    student,Lean,Game
    student,Le-An,Game
    student,Lê An,Game
    """
  expected = """
    Student  Choice  Chance  Exactly
    Le An    Game    100.0%  1
    Lean     Game    100.0%  1
    Le-An    Game    100.0%  1
    Lê An    Game    100.0%  1

    """
  expect fair_odds("odds class.csv", class) == printed(expected)
}

test "a blank character can't make a second student or project, or a name" with scenarios {
  blank = each("\u{2800}", "\u{fff9}")
  start = "project,Game,1\nstudent,Ann,Game\n"
  expect fair_odds("odds class.csv", "{start}student,Ann{blank},Game\nstudent,Bo,Game\n")
    == refused(1, "line 3: there's already a student called \"Ann{blank}\"")
  expect fair_odds("odds class.csv", "{start}project,Game{blank},1\n")
    == refused(1, "line 3: there's already a project called \"Game{blank}\"")
  expect fair_odds("odds class.csv", "{start}student,\u{fff9}{blank},Game\n")
    == refused(1, "line 3: a name can't be blank")
}

test "a Turkish name can't enter again in another case" with scenarios {
  (name, again) = each(("Ayşe Yıldız", "AYŞE YILDIZ"), ("İpek", "ipek"), ("Sıla", "Sila"))
  class = "project,Game,1\nstudent,{name},Game\nstudent,{again},Game\nstudent,Bo,Game\n"
  expect fair_odds("odds class.csv", class)
    == refused(1, "line 3: there's already a student called \"{again}\"")
}

test "a choice finds its project in Turkish capitals, or with a blank character" with scenarios {
  class = """
    project,Chat app,1
    project,Kitaplık,1
    project,İlan,1
    student,İpek,Chat\u{2800}app,KITAPLIK
    student,Bo,Ch\u{fff9}at app,\u{2800},ilan
    """
  expected = """
    Student  Choice    Chance  Exactly
    İpek     Chat app   50.0%  1/2
             Kitaplık   50.0%  1/2
    Bo       Chat app   50.0%  1/2
             İlan       50.0%  1/2

    """
  expect fair_odds("odds class.csv", class) == printed(expected)
}

test "on a tie, a dotless i still sorts after a dotted one" with scenarios {
  class = """
    project,Sınav,2,2
    project,Site,2,2
    student,Ann,SINAV,SİTE
    student,Bo,site,sınav
    """
  expected = """
    Project     Listed  Minimum  Places  Team
    Sınav       2       2        2       closed
    Site        2       2        2       2
    (no place)                           0

    """
  expect fair_odds("projects class.csv", class) == printed(expected)
}

test "two exports that quote every cell can be joined" with scenarios {
  class = """
    \u{feff}"project","Game","1"\r
    \u{feff}"student","Lee, Ann","Game"\r
    "student","Bo","Game"\r

    """
  expected = """
    Student   Choice      Chance  Exactly
    Lee, Ann  Game         50.0%  1/2
              (no place)   50.0%  1/2
    Bo        Game         50.0%  1/2
              (no place)   50.0%  1/2

    """
  expect fair_odds("odds class.csv", class) == printed(expected)
}

const class_that_loses_game = """
  project,Chat app,2
  project,Game,4,3
  project,Maps,4,3
  student,Ann,Chat app,Game
  student,Bo,Chat app,Game
  student,Cy,Chat app,Maps
  student,Dee,Game,Maps
  student,Eli,Maps,Game
  student,Fay,Maps
  """

test "draw begins with what closed, which stays in each student's list" with scenarios {
  expected = """
    Closed: Game

    Seed        7
    Ticket      0
    Assignment  1 of 3

    Student  Place     Choice      Chance  Exactly
    Ann      Chat app  Chat app     66.7%  2/3
                       Game          0.0%  0
                       (no place)   33.3%  1/3
    Bo       Chat app  Chat app     66.7%  2/3
                       Game          0.0%  0
                       (no place)   33.3%  1/3
    Cy       Maps      Chat app     66.7%  2/3
                       Maps         33.3%  1/3
    Dee      Maps      Game          0.0%  0
                       Maps        100.0%  1
    Eli      Maps      Maps        100.0%  1
                       Game          0.0%  0
    Fay      Maps      Maps        100.0%  1

    """
  expect fair_odds("draw class.csv --seed 7", class_that_loses_game) == printed(expected)
}

test "odds begins with what closed" with scenarios {
  class = """
    project,Game,3,3
    project,Maps,3,3
    project,Weather,1
    student,Ann,Game,Maps
    student,Bo,Game,Maps
    student,Cy,Maps,Game
    student,Dee,Weather,Maps
    """
  expected = """
    Closed: Game

    Student  Choice   Chance  Exactly
    Ann      Game       0.0%  0
             Maps     100.0%  1
    Bo       Game       0.0%  0
             Maps     100.0%  1
    Cy       Maps     100.0%  1
             Game       0.0%  0
    Dee      Weather  100.0%  1
             Maps       0.0%  0

    """
  expect fair_odds("odds class.csv", class) == printed(expected)
}

test "lottery begins with what closed, in the file's order" with scenarios {
  class = """
    project,Weather,3,2
    project,Quiz,2,2
    project,maps,2,2
    student,Ann,Quiz,maps
    student,Bo,maps,Quiz
    """
  expected = """
    Closed: Weather; Quiz

    Assignment 1: chance 1, tickets 0 to 0
      maps  Ann; Bo

    """
  expect fair_odds("lottery class.csv", class) == printed(expected)
}

test "every command refuses a minimum that isn't from 1 to the capacity" with scenarios {
  arguments = "{each(every_command)} class.csv"
  rule = "a minimum must be a whole number from 1 to the capacity"
  expect fair_odds(arguments, "project,Game,4,4\nproject,Maps,3,4\nstudent,Ann,Game\n")
    == refused(1, "line 2: {rule} of 3, and \"4\" isn't")
  expect fair_odds(arguments, "project,Maps,1,000\nstudent,Ann,Maps\n")
    == refused(1, "line 1: {rule} of 1, and \"000\" isn't")
}

test "projects shows each team's sizes, and what closed" with scenarios {
  expected = """
    Project     Listed  Minimum  Places  Team
    Chat app    3       -        2       2
    Game        4       3        4       closed
    Maps        4       3        4       3 or 4
    (no place)                           0 or 1

    """
  expect fair_odds("projects class.csv", class_that_loses_game) == printed(expected)
}

test "projects shows a project that reopened" with scenarios {
  class = """
    project,Quiz,3,2
    project,Robot,5,4
    student,Ann,Quiz
    student,Bo,Robot,Quiz
    student,Cy,Robot
    student,Dee,Robot
    """
  expected = """
    Project     Listed  Minimum  Places  Team
    Quiz        2       2        3       2
    Robot       3       4        5       closed
    (no place)                           2

    """
  expect fair_odds("projects class.csv", class) == printed(expected)
}

test "projects shows a minimum of 1 as none" with scenarios {
  class = """
    project,Chat app,2,1
    project,Game,3,2
    project,Weather,3,2
    project,Maps,2,1
    student,Ann,Chat app,Game
    student,Bo,Chat app,Weather
    student,Cy,Chat app,Weather
    student,Dee,Chat app,Maps
    student,Eli,Game
    student,Fay,Weather
    """
  expected = """
    Project     Listed  Minimum  Places  Team
    Chat app    4       -        2       2
    Game        2       2        3       closed
    Weather     3       2        3       2
    Maps        1       -        2       0 or 1
    (no place)                           1 or 2

    """
  expect fair_odds("projects class.csv", class) == printed(expected)
}

test "projects always ends with the students who get no place" with scenarios {
  expected = """
    Project     Listed  Minimum  Places  Team
    (no place)                           0

    """
  expect fair_odds("projects class.csv", "\n") == printed(expected)
}

test "odds shows the projects that `any` adds, from the least listed" with scenarios {
  class = """
    project,Chat app,1
    project,Game,1
    project,Maps,1
    student,Ann,Chat app,any
    student,Bo,Chat app,Game
    student,Cy,Game
    """
  expected = """
    Student  Choice      Chance  Exactly
    Ann      Chat app     50.0%  1/2
             Maps         50.0%  1/2
             Game          0.0%  0
    Bo       Chat app     50.0%  1/2
             Game         25.0%  1/4
             (no place)   25.0%  1/4
    Cy       Game         75.0%  3/4
             (no place)   25.0%  1/4

    """
  expect fair_odds("odds class.csv", class) == printed(expected)
}

test "projects counts `any` in Listed, and toward a minimum" with scenarios {
  class = """
    project,Chat app,1
    project,Game,3,2
    student,Ann,Chat app,any
    student,Bo,Chat app,any
    student,Cy,Game
    """
  expected = """
    Project     Listed  Minimum  Places  Team
    Chat app    2       -        1       1
    Game        3       2        3       2
    (no place)                           0

    """
  expect fair_odds("projects class.csv", class) == printed(expected)
}

test "`any` may be padded, or be a student's only choice" with scenarios {
  class = """
    student,Ann,Chat app,Game,Any,
    student,Bo,Game,Chat app,,any
    student,Cy,Chat app,Maps,,
    student,Dee, ANY ,,,
    project,Chat app,1,,,
    project,Game,2,,,
    project,Maps,1,,,
    """
  expected = """
    Student  Choice      Chance  Exactly
    Ann      Chat app     50.0%  1/2
             Game         50.0%  1/2
             Maps          0.0%  0
    Bo       Game        100.0%  1
             Chat app      0.0%  0
             Maps          0.0%  0
    Cy       Chat app     50.0%  1/2
             Maps         25.0%  1/4
             (no place)   25.0%  1/4
    Dee      Maps         75.0%  3/4
             Game         25.0%  1/4
             Chat app      0.0%  0

    """
  expect fair_odds("odds class.csv", class) == printed(expected)
}

test "draw shows a closed project that `any` added" with scenarios {
  class = """
    project,Chat app,1
    project,Game,2
    project,Robot,5,4
    student,Ann,Chat app,any
    student,Bo,Chat app
    student,Cy,Game
    """
  expected = """
    Closed: Robot

    Seed        7
    Ticket      0
    Assignment  1 of 2

    Student  Place       Choice      Chance  Exactly
    Ann      Chat app    Chat app     50.0%  1/2
                         Robot         0.0%  0
                         Game         50.0%  1/2
    Bo       (no place)  Chat app     50.0%  1/2
                         (no place)   50.0%  1/2
    Cy       Game        Game        100.0%  1

    """
  expect fair_odds("draw class.csv --seed 7", class) == printed(expected)
}

test "`any` adds nothing to a ranking that has every project" with scenarios {
  class = """
    project,Chat app,1
    project,Game,1
    student,Ann,Game,Chat app,any
    student,Bo,Chat app
    """
  expected = """
    Assignment 1: chance 1, tickets 0 to 0
      Chat app  Bo
      Game      Ann

    """
  expect fair_odds("lottery class.csv", class) == printed(expected)
}

test "every command refuses a choice after `any`, and a word that only begins so" with scenarios {
  arguments = "{each(every_command)} class.csv"
  (choices, reason) = each(
    ("any,Chat app", `"any" must be the last choice`),
    ("Game,any,any", `"any" must be the last choice`),
    ("Game,anything", `there's no project called "anything"`),
  )
  class = "project,Chat app,1\nproject,Game,1\nstudent,Ann,Chat app\nstudent,Bo,{choices}\n"
  expect fair_odds(arguments, class) == refused(1, "line 4: {reason}")
}
