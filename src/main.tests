// These tests run the real main on a simulated machine.
import server/scenarios { CommandResult, run_command, start_command, write_file }

// Runs a command line in a folder where class.csv holds the given text.
pub fn fair_odds(arguments: Str, class: Str) -> CommandResult {
  var ended = CommandResult {}
  scenarios.run(main, autostart: false, () => {
    write_file("class.csv", class)
    ended = run_command(arguments)
  })

  ended
}

pub fn printed(output: Str) -> CommandResult { CommandResult { stdout: output } }

pub fn refused(exit_code: u8, message: Str) -> CommandResult {
  CommandResult { exit_code, stderr: "fair-odds: {message}\n" }
}

const every_command: List<Text> = ["projects", "odds", "lottery", "draw --seed 1"]

pub const four_students = """
  project,Chat,1
  project,Maps,1
  student,Ann,Chat,Maps
  student,Bo,Chat
  student,Cy,Maps,Chat
  student,Dee
  """

test "odds shows each student's chances, in the order of their ranking" with scenarios {
  expected = """
    Student  Choice      Chance  Exactly
    Ann      Chat         50.0%  1/2
             Maps         25.0%  1/4
             (no place)   25.0%  1/4
    Bo       Chat         50.0%  1/2
             (no place)   50.0%  1/2
    Cy       Maps         75.0%  3/4
             Chat          0.0%  0
             (no place)   25.0%  1/4
    Dee      (no place)  100.0%  1

    """
  expect fair_odds("odds class.csv", four_students) == printed(expected)
}

test "lottery lists the assignments with their chances and tickets" with scenarios {
  expected = """
    Assignment 1: chance 1/2, tickets 0 to 1
      Chat        Ann
      Maps        Cy
      (no place)  Bo; Dee

    Assignment 2: chance 1/4, tickets 2 to 2
      Chat        Bo
      Maps        Cy
      (no place)  Ann; Dee

    Assignment 3: chance 1/4, tickets 3 to 3
      Chat        Bo
      Maps        Ann
      (no place)  Cy; Dee

    """
  expect fair_odds("lottery class.csv", four_students) == printed(expected)
}

test "draw shows each student their place beside their odds" with scenarios {
  expected = """
    Seed        4 1 6 2
    Ticket      1
    Assignment  1 of 3

    Student  Place       Choice      Chance  Exactly
    Ann      Chat        Chat         50.0%  1/2
                         Maps         25.0%  1/4
                         (no place)   25.0%  1/4
    Bo       (no place)  Chat         50.0%  1/2
                         (no place)   50.0%  1/2
    Cy       Maps        Maps         75.0%  3/4
                         Chat          0.0%  0
                         (no place)   25.0%  1/4
    Dee      (no place)  (no place)  100.0%  1

    """
  expect fair_odds("draw class.csv --seed '4 1 6 2'", four_students) == printed(expected)
}

test "every command takes an empty class, and lets no name control the terminal" with scenarios {
  class = each("", "project,A\u{1b}[2J,1\nstudent,B\u{1b}[2J,A\u{1b}[2J")
  ended = fair_odds("{each(every_command)} class.csv", class)
  expect ended.exit_code == 0 and not ended.stdout.contains("\u{1b}")
}

test "a mistake in the class exits with 1, and a file that can't be read with 2" with scenarios {
  expect fair_odds("odds class.csv", "{four_students}\nstudent,Eli,Mpas")
    == refused(1, `line 7: there's no project called "Mpas"`)
  expect fair_odds("odds x", four_students) == refused(2, `"x": no such file or folder`)
}

test "a reader that goes away ends the tool with 141" with scenarios {
  scenarios.run(main, autostart: false, files: [("class.csv", four_students)], () => {
    process = start_command("odds class.csv")
    process.close_output()
    expect process.wait_for_exit(1m) == 141
  })
}

test "on a tie, a dotless i still sorts after a dotted one" with scenarios {
  class = """
    project,Sınav,2,2
    project,Site,2,2
    student,Ann,SINAV,SİTE
    student,Bo,site,sınav
    """
  expected = """
    Project     Listed  Minimum  Places  Team
    Sınav       2       2        2       closed
    Site        2       2        2       2
    (no place)                           0

    """
  expect fair_odds("projects class.csv", class) == printed(expected)
}

test "two exports that quote every cell can be joined" with scenarios {
  class = """
    \u{feff}"project","Game","1"\r
    \u{feff}"student","Lee, Ann","Game"\r
    "student","Bo","Game"\r

    """
  expected = """
    Student   Choice      Chance  Exactly
    Lee, Ann  Game         50.0%  1/2
              (no place)   50.0%  1/2
    Bo        Game         50.0%  1/2
              (no place)   50.0%  1/2

    """
  expect fair_odds("odds class.csv", class) == printed(expected)
}

const class_that_loses_game = """
  project,Chat app,2
  project,Game,4,3
  project,Maps,4,3
  student,Ann,Chat app,Game
  student,Bo,Chat app,Game
  student,Cy,Chat app,Maps
  student,Dee,Game,Maps
  student,Eli,Maps,Game
  student,Fay,Maps
  """

test "draw begins with what closed, which stays in each student's list" with scenarios {
  expected = """
    Closed: Game

    Seed        7
    Ticket      0
    Assignment  1 of 3

    Student  Place     Choice      Chance  Exactly
    Ann      Chat app  Chat app     66.7%  2/3
                       Game          0.0%  0
                       (no place)   33.3%  1/3
    Bo       Chat app  Chat app     66.7%  2/3
                       Game          0.0%  0
                       (no place)   33.3%  1/3
    Cy       Maps      Chat app     66.7%  2/3
                       Maps         33.3%  1/3
    Dee      Maps      Game          0.0%  0
                       Maps        100.0%  1
    Eli      Maps      Maps        100.0%  1
                       Game          0.0%  0
    Fay      Maps      Maps        100.0%  1

    """
  expect fair_odds("draw class.csv --seed 7", class_that_loses_game) == printed(expected)
}

test "odds begins with what closed" with scenarios {
  class = """
    project,Game,3,3
    project,Maps,3,3
    project,Weather,1
    student,Ann,Game,Maps
    student,Bo,Game,Maps
    student,Cy,Maps,Game
    student,Dee,Weather,Maps
    """
  expected = """
    Closed: Game

    Student  Choice   Chance  Exactly
    Ann      Game       0.0%  0
             Maps     100.0%  1
    Bo       Game       0.0%  0
             Maps     100.0%  1
    Cy       Maps     100.0%  1
             Game       0.0%  0
    Dee      Weather  100.0%  1
             Maps       0.0%  0

    """
  expect fair_odds("odds class.csv", class) == printed(expected)
}

test "lottery begins with what closed, in the file's order" with scenarios {
  class = """
    project,Weather,3,2
    project,Quiz,2,2
    project,maps,2,2
    student,Ann,Quiz,maps
    student,Bo,maps,Quiz
    """
  expected = """
    Closed: Weather; Quiz

    Assignment 1: chance 1, tickets 0 to 0
      maps  Ann; Bo

    """
  expect fair_odds("lottery class.csv", class) == printed(expected)
}

test "every command refuses a minimum that isn't from 1 to the capacity" with scenarios {
  arguments = "{each(every_command)} class.csv"
  rule = "a minimum must be a whole number from 1 to the capacity"
  expect fair_odds(arguments, "project,Game,4,4\nproject,Maps,3,4\nstudent,Ann,Game\n")
    == refused(1, "line 2: {rule} of 3, and \"4\" isn't")
  expect fair_odds(arguments, "project,Maps,1,000\nstudent,Ann,Maps\n")
    == refused(1, "line 1: {rule} of 1, and \"000\" isn't")
}

test "projects shows each team's sizes, and what closed" with scenarios {
  expected = """
    Project     Listed  Minimum  Places  Team
    Chat app    3       -        2       2
    Game        4       3        4       closed
    Maps        4       3        4       3 or 4
    (no place)                           0 or 1

    """
  expect fair_odds("projects class.csv", class_that_loses_game) == printed(expected)
}

test "projects shows a project that reopened" with scenarios {
  class = """
    project,Quiz,3,2
    project,Robot,5,4
    student,Ann,Quiz
    student,Bo,Robot,Quiz
    student,Cy,Robot
    student,Dee,Robot
    """
  expected = """
    Project     Listed  Minimum  Places  Team
    Quiz        2       2        3       2
    Robot       3       4        5       closed
    (no place)                           2

    """
  expect fair_odds("projects class.csv", class) == printed(expected)
}

test "projects shows a minimum of 1 as none" with scenarios {
  class = """
    project,Chat app,2,1
    project,Game,3,2
    project,Weather,3,2
    project,Maps,2,1
    student,Ann,Chat app,Game
    student,Bo,Chat app,Weather
    student,Cy,Chat app,Weather
    student,Dee,Chat app,Maps
    student,Eli,Game
    student,Fay,Weather
    """
  expected = """
    Project     Listed  Minimum  Places  Team
    Chat app    4       -        2       2
    Game        2       2        3       closed
    Weather     3       2        3       2
    Maps        1       -        2       0 or 1
    (no place)                           1 or 2

    """
  expect fair_odds("projects class.csv", class) == printed(expected)
}

test "projects always ends with the students who get no place" with scenarios {
  expected = """
    Project     Listed  Minimum  Places  Team
    (no place)                           0

    """
  expect fair_odds("projects class.csv", "\n") == printed(expected)
}

test "odds shows the projects that `any` adds, from the least listed" with scenarios {
  class = """
    project,Chat app,1
    project,Game,1
    project,Maps,1
    student,Ann,Chat app,any
    student,Bo,Chat app,Game
    student,Cy,Game
    """
  expected = """
    Student  Choice      Chance  Exactly
    Ann      Chat app     50.0%  1/2
             Maps         50.0%  1/2
             Game          0.0%  0
    Bo       Chat app     50.0%  1/2
             Game         25.0%  1/4
             (no place)   25.0%  1/4
    Cy       Game         75.0%  3/4
             (no place)   25.0%  1/4

    """
  expect fair_odds("odds class.csv", class) == printed(expected)
}

test "projects counts `any` in Listed, and toward a minimum" with scenarios {
  class = """
    project,Chat app,1
    project,Game,3,2
    student,Ann,Chat app,any
    student,Bo,Chat app,any
    student,Cy,Game
    """
  expected = """
    Project     Listed  Minimum  Places  Team
    Chat app    2       -        1       1
    Game        3       2        3       2
    (no place)                           0

    """
  expect fair_odds("projects class.csv", class) == printed(expected)
}

test "`any` may be padded, or be a student's only choice" with scenarios {
  class = """
    student,Ann,Chat app,Game,Any,
    student,Bo,Game,Chat app,,any
    student,Cy,Chat app,Maps,,
    student,Dee, ANY ,,,
    project,Chat app,1,,,
    project,Game,2,,,
    project,Maps,1,,,
    """
  expected = """
    Student  Choice      Chance  Exactly
    Ann      Chat app     50.0%  1/2
             Game         50.0%  1/2
             Maps          0.0%  0
    Bo       Game        100.0%  1
             Chat app      0.0%  0
             Maps          0.0%  0
    Cy       Chat app     50.0%  1/2
             Maps         25.0%  1/4
             (no place)   25.0%  1/4
    Dee      Maps         75.0%  3/4
             Game         25.0%  1/4
             Chat app      0.0%  0

    """
  expect fair_odds("odds class.csv", class) == printed(expected)
}

test "draw shows a closed project that `any` added" with scenarios {
  class = """
    project,Chat app,1
    project,Game,2
    project,Robot,5,4
    student,Ann,Chat app,any
    student,Bo,Chat app
    student,Cy,Game
    """
  expected = """
    Closed: Robot

    Seed        7
    Ticket      0
    Assignment  1 of 2

    Student  Place       Choice      Chance  Exactly
    Ann      Chat app    Chat app     50.0%  1/2
                         Robot         0.0%  0
                         Game         50.0%  1/2
    Bo       (no place)  Chat app     50.0%  1/2
                         (no place)   50.0%  1/2
    Cy       Game        Game        100.0%  1

    """
  expect fair_odds("draw class.csv --seed 7", class) == printed(expected)
}

test "`any` adds nothing to a ranking that has every project" with scenarios {
  class = """
    project,Chat app,1
    project,Game,1
    student,Ann,Game,Chat app,any
    student,Bo,Chat app
    """
  expected = """
    Assignment 1: chance 1, tickets 0 to 0
      Chat app  Bo
      Game      Ann

    """
  expect fair_odds("lottery class.csv", class) == printed(expected)
}

test "every command refuses a choice after `any`, and a word that only begins so" with scenarios {
  arguments = "{each(every_command)} class.csv"
  (choices, reason) = each(
    ("any,Chat app", `"any" must be the last choice`),
    ("Game,any,any", `"any" must be the last choice`),
    ("Game,anything", `there's no project called "anything"`),
  )
  class = "project,Chat app,1\nproject,Game,1\nstudent,Ann,Chat app\nstudent,Bo,{choices}\n"
  expect fair_odds(arguments, class) == refused(1, "line 4: {reason}")
}
