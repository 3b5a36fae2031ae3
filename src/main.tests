// These tests run the real main on a simulated machine.
import server/scenarios { CommandResult, run_command, start_command, write_file }

const class = """
  project,Chat,1
  project,Maps,1
  student,Ann,Chat,Maps
  student,Bo,Chat
  student,Cy,Maps,Chat
  student,Dee
  """

fn with_tool(scene: fn()) {
  scenarios.run(main, autostart: false, files: [("class.csv", class)], scene)
}

test "odds shows each student's chances, in the order of their ranking" with scenarios {
  expected = """
    Student  Choice      Chance  Exactly
    Ann      Chat         50.0%  1/2
             Maps         25.0%  1/4
             (no place)   25.0%  1/4
    Bo       Chat         50.0%  1/2
             (no place)   50.0%  1/2
    Cy       Maps         75.0%  3/4
             Chat          0.0%  0
             (no place)   25.0%  1/4
    Dee      (no place)  100.0%  1

    """
  with_tool(() => {
    expect run_command("odds class.csv") == CommandResult { stdout: expected }
  })
}

test "lottery lists the assignments with their chances and tickets" with scenarios {
  expected = """
    Assignment 1: chance 1/2, tickets 0 to 1
      Chat        Ann
      Maps        Cy
      (no place)  Bo; Dee

    Assignment 2: chance 1/4, tickets 2 to 2
      Chat        Bo
      Maps        Cy
      (no place)  Ann; Dee

    Assignment 3: chance 1/4, tickets 3 to 3
      Chat        Bo
      Maps        Ann
      (no place)  Cy; Dee

    """
  with_tool(() => {
    expect run_command("lottery class.csv") == CommandResult { stdout: expected }
  })
}

test "draw shows each student their place beside their odds" with scenarios {
  expected = """
    Seed        4 1 6 2
    Ticket      1
    Assignment  1 of 3

    Student  Place       Choice      Chance  Exactly
    Ann      Chat        Chat         50.0%  1/2
                         Maps         25.0%  1/4
                         (no place)   25.0%  1/4
    Bo       (no place)  Chat         50.0%  1/2
                         (no place)   50.0%  1/2
    Cy       Maps        Maps         75.0%  3/4
                         Chat          0.0%  0
                         (no place)   25.0%  1/4
    Dee      (no place)  (no place)  100.0%  1

    """
  with_tool(() => {
    expect run_command("draw class.csv --seed '4 1 6 2'") == CommandResult { stdout: expected }
  })
}

// The tickets were worked out in Python, from the recipe in README.md.
test "draw uses the seed exactly as it's typed, and quotes it if it's hard to read" with scenarios {
  (seed, shown, ticket) = each(
    ("Red 7", "Red 7", 38),
    ("07", "07", 95),
    ("e\u{301}", "e\u{301}", 22),
    (" Red 7", `" Red 7"`, 86),
    ("Red 7 ", `"Red 7 "`, 6),
    ("Red  7", `"Red \u00207"`, 9),
    ("Red 7\u{200e}", `"Red 7\u200e"`, 65),
    ("Red 7\r", `"Red 7\r"`, 35),
    ("Red\t7", `"Red\t7"`, 96),
    ("Red\u{a0}7", `"Red\u00a07"`, 16),
  )
  students = List.filled_by(97, student => "student,s{student},Chat\n")
  with_tool(() => {
    write_file("crowd.csv", "project,Chat,1\n{students.join("")}")
    printed = run_command("draw crowd.csv --seed '{seed}'").stdout
    expect printed.starts_with("Seed        {shown}\nTicket      {ticket}\n")
  })
}

test "there's no draw without a seed" with scenarios {
  with_tool(() => {
    expect run_command("draw class.csv")
      == CommandResult { exit_code: 2, stderr: "fair-odds: --seed is needed (see --help)\n" }
    expect run_command("draw class.csv --seed='{each("", "  ")}'")
      == CommandResult { exit_code: 2, stderr: "fair-odds: --seed: can't be blank (see --help)\n" }
  })
}

test "every command takes an empty class, and lets no name control the terminal" with scenarios {
  command = each("odds", "lottery", "draw --seed 1")
  contents = each("", "project,A\u{1b}[2J,1\nstudent,B\u{1b}[2J,A\u{1b}[2J")
  with_tool(() => {
    write_file("odd.csv", contents)
    ended = run_command("{command} odd.csv")
    expect ended.exit_code == 0 and not ended.stdout.contains("\u{1b}")
  })
}

test "a mistake in the class exits with 1, and a file that can't be read with 2" with scenarios {
  with_tool(() => {
    write_file("typo.csv", "{class}\nstudent,Eli,Mpas")
    expect run_command("odds typo.csv") == CommandResult {
      exit_code: 1,
      stderr: "fair-odds: line 7: there's no project called \"Mpas\"\n",
    }

    expect run_command("odds x")
      == CommandResult { exit_code: 2, stderr: "fair-odds: \"x\": no such file or folder\n" }
  })
}

test "a reader that goes away ends the tool with 141" with scenarios {
  with_tool(() => {
    process = start_command("odds class.csv")
    process.close_output()
    expect process.wait_for_exit(1m) == 141
  })
}
