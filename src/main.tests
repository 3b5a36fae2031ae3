// These tests run the real main on a simulated machine. Those in command/ do too, and cover names,
// seeds, minimums and `any`.
import server/scenarios { CommandResult, run_command, start_command, write_file }

// Runs a command line in a folder where class.csv holds the given text.
pub fn fair_odds(arguments: Str, class: Str) -> CommandResult {
  var ended = CommandResult {}
  scenarios.run(main, autostart: false, () => {
    write_file("class.csv", class)
    ended = run_command(arguments)
  })

  ended
}

pub fn printed(output: Str) -> CommandResult { CommandResult { stdout: output } }

pub fn refused(exit_code: u8, message: Str) -> CommandResult {
  CommandResult { exit_code, stderr: "fair-odds: {message}\n" }
}

pub const every_command: List<Text> = ["projects", "odds", "lottery", "draw --seed 1"]

pub const four_students = """
  project,Chat,1
  project,Maps,1
  student,Ann,Chat,Maps
  student,Bo,Chat
  student,Cy,Maps,Chat
  student,Dee
  """

test "projects always ends with the students who get no place" with scenarios {
  expected = """
    Project     Listed  Minimum  Places  Team
    (no place)                           0

    """
  expect fair_odds("projects class.csv", "\n") == printed(expected)
}

test "odds shows each student's chances, in the order of their ranking" with scenarios {
  expected = """
    Student  Choice      Chance  Exactly
    Ann      Chat         50.0%  1/2
             Maps         25.0%  1/4
             (no place)   25.0%  1/4
    Bo       Chat         50.0%  1/2
             (no place)   50.0%  1/2
    Cy       Maps         75.0%  3/4
             Chat          0.0%  0
             (no place)   25.0%  1/4
    Dee      (no place)  100.0%  1

    """
  expect fair_odds("odds class.csv", four_students) == printed(expected)
}

test "lottery lists the assignments with their chances and tickets" with scenarios {
  expected = """
    Assignment 1: chance 1/2, tickets 0 to 1
      Chat        Ann
      Maps        Cy
      (no place)  Bo; Dee

    Assignment 2: chance 1/4, tickets 2 to 2
      Chat        Bo
      Maps        Cy
      (no place)  Ann; Dee

    Assignment 3: chance 1/4, tickets 3 to 3
      Chat        Bo
      Maps        Ann
      (no place)  Cy; Dee

    """
  expect fair_odds("lottery class.csv", four_students) == printed(expected)
}

test "draw shows each student their place beside their odds" with scenarios {
  expected = """
    Seed        4 1 6 2
    Ticket      1
    Assignment  1 of 3

    Student  Place       Choice      Chance  Exactly
    Ann      Chat        Chat         50.0%  1/2
                         Maps         25.0%  1/4
                         (no place)   25.0%  1/4
    Bo       (no place)  Chat         50.0%  1/2
                         (no place)   50.0%  1/2
    Cy       Maps        Maps         75.0%  3/4
                         Chat          0.0%  0
                         (no place)   25.0%  1/4
    Dee      (no place)  (no place)  100.0%  1

    """
  expect fair_odds("draw class.csv --seed '4 1 6 2'", four_students) == printed(expected)
}

test "two exports that quote every cell can be joined" with scenarios {
  class = """
    \u{feff}"project","Game","1"\r
    \u{feff}"student","Lee, Ann","Game"\r
    "student","Bo","Game"\r

    """
  expected = """
    Student   Choice      Chance  Exactly
    Lee, Ann  Game         50.0%  1/2
              (no place)   50.0%  1/2
    Bo        Game         50.0%  1/2
              (no place)   50.0%  1/2

    """
  expect fair_odds("odds class.csv", class) == printed(expected)
}

test "a mistake's line counts a cell's line breaks, across joined exports" with scenarios {
  class = """
    \u{feff}"project","Game","1"\r
    "student","Ann
    Lee","Game"\r
    \u{feff}\u{feff}"project","Quiz","0","1"\r

    """
  rule = "a minimum must be a whole number from 1 to the capacity"
  expect fair_odds("odds class.csv", class) == refused(1, "line 4: {rule} of 0, and \"1\" isn't")
}

test "every command takes an empty class, and lets no name control the terminal" with scenarios {
  class = each("", "project,A\u{1b}[2J,1\nstudent,B\u{1b}[2J,A\u{1b}[2J")
  ended = fair_odds("{each(every_command)} class.csv", class)
  expect ended.exit_code == 0 and not ended.stdout.contains("\u{1b}")
}

test "a mistake in the class exits with 1, and a file that can't be read with 2" with scenarios {
  expect fair_odds("odds class.csv", "{four_students}\nstudent,Eli,Mpas")
    == refused(1, `line 7: there's no project called "Mpas"`)
  expect fair_odds("odds x", four_students) == refused(2, `"x": no such file or folder`)
}

test "a reader that goes away ends the tool with 141" with scenarios {
  scenarios.run(main, autostart: false, files: [("class.csv", four_students)], () => {
    process = start_command("odds class.csv")
    process.close_output()
    expect process.wait_for_exit(1m) == 141
  })
}
