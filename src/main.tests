// These tests run the real main on a simulated machine.
import server/scenarios { CommandResult, run_command, start_command, write_file }

const class = """
  project,Chat,1
  project,Maps,1
  student,Ann,Chat,Maps
  student,Bo,Chat
  student,Cy,Maps,Chat
  student,Dee
  """

fn with_tool(scene: fn()) {
  scenarios.run(main, autostart: false, files: [("class.csv", class)], scene)
}

test "odds shows each student's chances, in the order of their ranking" with scenarios {
  expected = """
    Student  Choice      Chance  Exactly
    Ann      Chat         50.0%  1/2
             Maps         25.0%  1/4
             (no place)   25.0%  1/4
    Bo       Chat         50.0%  1/2
             (no place)   50.0%  1/2
    Cy       Maps         75.0%  3/4
             Chat          0.0%  0
             (no place)   25.0%  1/4
    Dee      (no place)  100.0%  1

    """
  with_tool(() => {
    expect run_command("odds class.csv") == CommandResult { stdout: expected }
  })
}

test "a mistake in the class exits with 1, and a file that can't be read with 2" with scenarios {
  with_tool(() => {
    write_file("typo.csv", "{class}\nstudent,Eli,Mpas")
    expect run_command("odds typo.csv") == CommandResult {
      exit_code: 1,
      stderr: "fair-odds: line 7: there's no project called \"Mpas\"\n",
    }

    expect run_command("odds x")
      == CommandResult { exit_code: 2, stderr: "fair-odds: \"x\": no such file or folder\n" }
  })
}

test "a reader that goes away ends the tool with 141" with scenarios {
  with_tool(() => {
    process = start_command("odds class.csv")
    process.close_output()
    expect process.wait_for_exit(1m) == 141
  })
}
