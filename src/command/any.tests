// What the command shows for a ranking that ends with `any`.
import server/scenarios
import /src/main { every_command, fair_odds, printed, refused }

test "odds shows the projects that `any` adds, from the least listed" with scenarios {
  class = """
    project,Chat app,1
    project,Game,1
    project,Maps,1
    student,Ann,Chat app,any
    student,Bo,Chat app,Game
    student,Cy,Game
    """
  expected = """
    Student  Choice      Chance  Exactly
    Ann      Chat app     50.0%  1/2
             Maps         50.0%  1/2
             Game          0.0%  0
    Bo       Chat app     50.0%  1/2
             Game         25.0%  1/4
             (no place)   25.0%  1/4
    Cy       Game         75.0%  3/4
             (no place)   25.0%  1/4

    """
  expect fair_odds("odds class.csv", class) == printed(expected)
}

test "projects that are listed equally often are added by name, whatever its case" with scenarios {
  class = """
    project,Quiz,1
    project,maps,1
    project,Chat,1
    project,Game,1
    student,Ann,Chat,any
    student,Bo,Chat
    """
  expected = """
    Student  Choice      Chance  Exactly
    Ann      Chat         50.0%  1/2
             Game         50.0%  1/2
             maps          0.0%  0
             Quiz          0.0%  0
    Bo       Chat         50.0%  1/2
             (no place)   50.0%  1/2

    """
  expect fair_odds("odds class.csv", class) == printed(expected)
}

test "projects counts `any` in Listed, and toward a minimum" with scenarios {
  class = """
    project,Chat app,1
    project,Game,3,2
    student,Ann,Chat app,any
    student,Bo,Chat app,any
    student,Cy,Game
    """
  expected = """
    Project     Listed  Minimum  Places  Team
    Chat app    2       -        1       1
    Game        3       2        3       2
    (no place)                           0

    """
  expect fair_odds("projects class.csv", class) == printed(expected)
}

test "draw shows a closed project that `any` added" with scenarios {
  class = """
    project,Chat app,1
    project,Game,2
    project,Robot,5,4
    student,Ann,Chat app,any
    student,Bo,Chat app
    student,Cy,Game
    """
  expected = """
    Closed: Robot

    Seed        7
    Ticket      0
    Assignment  1 of 2

    Student  Place       Choice      Chance  Exactly
    Ann      Chat app    Chat app     50.0%  1/2
                         Robot         0.0%  0
                         Game         50.0%  1/2
    Bo       (no place)  Chat app     50.0%  1/2
                         (no place)   50.0%  1/2
    Cy       Game        Game        100.0%  1

    """
  expect fair_odds("draw class.csv --seed 7", class) == printed(expected)
}

test "`any` can close a student's own favorite" with scenarios {
  class = """
    project,Chat,3,3
    project,Game,3,3
    student,Ann,Chat,any
    student,Bo,Chat,Game
    student,Cy,Game,Chat
    student,Dee,Game
    """
  expected = """
    Closed: Chat

    Student  Choice      Chance  Exactly
    Ann      Chat          0.0%  0
             Game         75.0%  3/4
             (no place)   25.0%  1/4
    Bo       Chat          0.0%  0
             Game         75.0%  3/4
             (no place)   25.0%  1/4
    Cy       Game         75.0%  3/4
             Chat          0.0%  0
             (no place)   25.0%  1/4
    Dee      Game         75.0%  3/4
             (no place)   25.0%  1/4

    """
  expect fair_odds("odds class.csv", class) == printed(expected)
}

test "a volunteer can miss the team that needs them" with scenarios {
  class = """
    project,Chat,2
    project,Game,3,3
    student,Ann,Game
    student,Bo,Game
    student,Cy,any
    """
  expected = """
    Closed: Game

    Assignment 1: chance 1, tickets 0 to 0
      Chat        Cy
      (no place)  Ann; Bo

    """
  expect fair_odds("lottery class.csv", class) == printed(expected)
}

test "`any` may be padded, or be a student's only choice" with scenarios {
  class = """
    student,Ann,Chat app,Game,Any,
    student,Bo,Game,Chat app,,any
    student,Cy,Chat app,Maps,,
    student,Dee, ANY ,,,
    project,Chat app,1,,,
    project,Game,2,,,
    project,Maps,1,,,
    """
  expected = """
    Student  Choice      Chance  Exactly
    Ann      Chat app     50.0%  1/2
             Game         50.0%  1/2
             Maps          0.0%  0
    Bo       Game        100.0%  1
             Chat app      0.0%  0
             Maps          0.0%  0
    Cy       Chat app     50.0%  1/2
             Maps         25.0%  1/4
             (no place)   25.0%  1/4
    Dee      Maps         75.0%  3/4
             Game         25.0%  1/4
             Chat app      0.0%  0

    """
  expect fair_odds("odds class.csv", class) == printed(expected)
}

test "`any` adds nothing to a ranking that has every project" with scenarios {
  class = """
    project,Chat app,1
    project,Game,1
    student,Ann,Game,Chat app,any
    student,Bo,Chat app
    """
  expected = """
    Assignment 1: chance 1, tickets 0 to 0
      Chat app  Bo
      Game      Ann

    """
  expect fair_odds("lottery class.csv", class) == printed(expected)
}

test "a project called Any is ranked like any other, and adds no others" with scenarios {
  class = """
    project,Chat,1
    project,Game,1
    project,Any,1
    student,Ann,Chat,any
    student,Bo,ANY,Chat
    student,Cy,Chat
    """
  expected = """
    Student  Choice      Chance  Exactly
    Ann      Chat         50.0%  1/2
             Any          25.0%  1/4
             (no place)   25.0%  1/4
    Bo       Any          75.0%  3/4
             Chat          0.0%  0
             (no place)   25.0%  1/4
    Cy       Chat         50.0%  1/2
             (no place)   50.0%  1/2

    """
  expect fair_odds("odds class.csv", class) == printed(expected)
}

test "every command refuses a choice after `any`, and a word that only begins so" with scenarios {
  arguments = "{each(every_command)} class.csv"
  (choices, reason) = each(
    ("any,Chat app", `"any" must be the last choice`),
    ("Game,any,any", `"any" must be the last choice`),
    ("Game,anything", `there's no project called "anything"`),
  )
  class = "project,Chat app,1\nproject,Game,1\nstudent,Ann,Chat app\nstudent,Bo,{choices}\n"
  expect fair_odds(arguments, class) == refused(1, "line 4: {reason}")
}
