// What the command shows of minimum teams, and of the projects that close.
import server/scenarios
import /src/main { every_command, fair_odds, printed, refused }

test "every command refuses a minimum that isn't from 1 to the capacity" with scenarios {
  arguments = "{each(every_command)} class.csv"
  rule = "a minimum must be a whole number from 1 to the capacity"
  expect fair_odds(arguments, "project,Game,4,4\nproject,Maps,3,4\nstudent,Ann,Game\n")
    == refused(1, "line 2: {rule} of 3, and \"4\" isn't")
  expect fair_odds(arguments, "project,Maps,1,000\nstudent,Ann,Maps\n")
    == refused(1, "line 1: {rule} of 1, and \"000\" isn't")
}

const class_that_loses_game = """
  project,Chat app,2
  project,Game,4,3
  project,Maps,4,3
  student,Ann,Chat app,Game
  student,Bo,Chat app,Game
  student,Cy,Chat app,Maps
  student,Dee,Game,Maps
  student,Eli,Maps,Game
  student,Fay,Maps
  """

test "projects shows each team's sizes, and what closed" with scenarios {
  expected = """
    Project     Listed  Minimum  Places  Team
    Chat app    3       -        2       2
    Game        4       3        4       closed
    Maps        4       3        4       3 or 4
    (no place)                           0 or 1

    """
  expect fair_odds("projects class.csv", class_that_loses_game) == printed(expected)
}

test "projects shows a project that reopened" with scenarios {
  class = """
    project,Quiz,3,2
    project,Robot,5,4
    student,Ann,Quiz
    student,Bo,Robot,Quiz
    student,Cy,Robot
    student,Dee,Robot
    """
  expected = """
    Project     Listed  Minimum  Places  Team
    Quiz        2       2        3       2
    Robot       3       4        5       closed
    (no place)                           2

    """
  expect fair_odds("projects class.csv", class) == printed(expected)
}

test "projects shows a minimum of 1 as none" with scenarios {
  class = """
    project,Chat app,2,1
    project,Game,3,2
    project,Weather,3,2
    project,Maps,2,1
    student,Ann,Chat app,Game
    student,Bo,Chat app,Weather
    student,Cy,Chat app,Weather
    student,Dee,Chat app,Maps
    student,Eli,Game
    student,Fay,Weather
    """
  expected = """
    Project     Listed  Minimum  Places  Team
    Chat app    4       -        2       2
    Game        2       2        3       closed
    Weather     3       2        3       2
    Maps        1       -        2       0 or 1
    (no place)                           1 or 2

    """
  expect fair_odds("projects class.csv", class) == printed(expected)
}

test "projects shows a blank cell as no minimum, and no places as open" with scenarios {
  class = """
    project,Maps,,3
    project,Quiz,0
    project,Game,2,2
    student,Ann,Quiz,Maps
    student,Bo
    """
  expected = """
    Project     Listed  Minimum  Places  Team
    Maps        1       -        3       1
    Quiz        1       -        0       0
    Game        0       2        2       closed
    (no place)                           1

    """
  expect fair_odds("projects class.csv", class) == printed(expected)
}

test "odds begins with what closed" with scenarios {
  class = """
    project,Game,3,3
    project,Maps,3,3
    project,Weather,1
    student,Ann,Game,Maps
    student,Bo,Game,Maps
    student,Cy,Maps,Game
    student,Dee,Weather,Maps
    """
  expected = """
    Closed: Game

    Student  Choice   Chance  Exactly
    Ann      Game       0.0%  0
             Maps     100.0%  1
    Bo       Game       0.0%  0
             Maps     100.0%  1
    Cy       Maps     100.0%  1
             Game       0.0%  0
    Dee      Weather  100.0%  1
             Maps       0.0%  0

    """
  expect fair_odds("odds class.csv", class) == printed(expected)
}

test "lottery begins with what closed, in the file's order" with scenarios {
  class = """
    project,Weather,3,2
    project,Quiz,2,2
    project,maps,2,2
    student,Ann,Quiz,maps
    student,Bo,maps,Quiz
    """
  expected = """
    Closed: Weather; Quiz

    Assignment 1: chance 1, tickets 0 to 0
      maps  Ann; Bo

    """
  expect fair_odds("lottery class.csv", class) == printed(expected)
}

test "draw begins with what closed, which stays in each student's list" with scenarios {
  expected = """
    Closed: Game

    Seed        7
    Ticket      0
    Assignment  1 of 3

    Student  Place     Choice      Chance  Exactly
    Ann      Chat app  Chat app     66.7%  2/3
                       Game          0.0%  0
                       (no place)   33.3%  1/3
    Bo       Chat app  Chat app     66.7%  2/3
                       Game          0.0%  0
                       (no place)   33.3%  1/3
    Cy       Maps      Chat app     66.7%  2/3
                       Maps         33.3%  1/3
    Dee      Maps      Game          0.0%  0
                       Maps        100.0%  1
    Eli      Maps      Maps        100.0%  1
                       Game          0.0%  0
    Fay      Maps      Maps        100.0%  1

    """
  expect fair_odds("draw class.csv --seed 7", class_that_loses_game) == printed(expected)
}

test "on a tie, a dotless i still sorts after a dotted one" with scenarios {
  class = """
    project,Sınav,2,2
    project,Site,2,2
    student,Ann,SINAV,SİTE
    student,Bo,site,sınav
    """
  expected = """
    Project     Listed  Minimum  Places  Team
    Sınav       2       2        2       closed
    Site        2       2        2       2
    (no place)                           0

    """
  expect fair_odds("projects class.csv", class) == printed(expected)
}
