// Which names the command takes for the same, and how it prints them.
import server/scenarios
import /src/main { fair_odds, printed, refused }

test "a student can't enter again with another gap in their name" with scenarios {
  again = each("Ann\u{a0}Lee", "Ann  Lee", "Ann\tLee", "ANN \u{200b} lee")
  start = "project,Chat app,1\nstudent,Ann Lee,Chat app\n"
  repeat = "student,{again},Chat app\n"
  classmate = "student,Bo,Chat app\n"
  reason = "there's already a student called \"{again}\""
  expect fair_odds("odds class.csv", start + repeat + classmate) == refused(1, "line 3: {reason}")
  expect fair_odds("odds class.csv", start + classmate + repeat) == refused(1, "line 4: {reason}")
}

test "a project can't be entered or ranked again with another gap in its name" with scenarios {
  entered_twice = """
    project,Chat app,1
    project,Chat  app,1
    student,Ann,Chat app
    student,Bo,Chat  app
    """
  expect fair_odds("odds class.csv", entered_twice)
    == refused(1, `line 2: there's already a project called "Chat  app"`)

  ranked_twice = "project,Chat app,1\nstudent,Ann,Chat app,Chat\u{3000}app\n"
  expect fair_odds("odds class.csv", ranked_twice)
    == refused(1, "line 2: \"Chat\u{3000}app\" is ranked twice")
}

test "a blank character can't make a second student or project, or a name" with scenarios {
  blank = each("\u{2800}", "\u{fff9}")
  start = "project,Game,1\nstudent,Ann,Game\n"
  expect fair_odds("odds class.csv", "{start}student,Ann{blank},Game\nstudent,Bo,Game\n")
    == refused(1, "line 3: there's already a student called \"Ann{blank}\"")
  expect fair_odds("odds class.csv", "{start}project,Game{blank},1\n")
    == refused(1, "line 3: there's already a project called \"Game{blank}\"")
  expect fair_odds("odds class.csv", "{start}student,\u{fff9}{blank},Game\n")
    == refused(1, "line 3: a name can't be blank")
}

test "a Turkish name can't enter again in another case" with scenarios {
  (name, again) = each(("Ayşe Yıldız", "AYŞE YILDIZ"), ("İpek", "ipek"), ("Sıla", "Sila"))
  class = "project,Game,1\nstudent,{name},Game\nstudent,{again},Game\nstudent,Bo,Game\n"
  expect fair_odds("odds class.csv", class)
    == refused(1, "line 3: there's already a student called \"{again}\"")
}

test "names that only look alike are different students" with scenarios {
  class = """
    project,Game,4
    student,Le An,Game
    student,Lean,Game
    student,Le-An,Game
    student,Lê An,Game
    """
  expected = """
    Student  Choice  Chance  Exactly
    Le An    Game    100.0%  1
    Lean     Game    100.0%  1
    Le-An    Game    100.0%  1
    Lê An    Game    100.0%  1

    """
  expect fair_odds("odds class.csv", class) == printed(expected)
}

test "a choice finds its project across a no-break space, a tab or a line break" with scenarios {
  class = """
    project,Chat app,1
    student,Ann,Chat\u{a0}app
    student,Bo,chat \tapp
    student,Cy,"Chat\napp"
    """
  expected = """
    Student  Choice      Chance  Exactly
    Ann      Chat app     33.3%  1/3
             (no place)   66.7%  2/3
    Bo       Chat app     33.3%  1/3
             (no place)   66.7%  2/3
    Cy       Chat app     33.3%  1/3
             (no place)   66.7%  2/3

    """
  expect fair_odds("odds class.csv", class) == printed(expected)
}

test "a choice finds its project in Turkish capitals, or with a blank character" with scenarios {
  class = """
    project,Chat app,1
    project,Kitaplık,1
    project,İlan,1
    student,İpek,Chat\u{2800}app,KITAPLIK
    student,Bo,Ch\u{fff9}at app,\u{2800},ilan
    """
  expected = """
    Student  Choice    Chance  Exactly
    İpek     Chat app   50.0%  1/2
             Kitaplık   50.0%  1/2
    Bo       Chat app   50.0%  1/2
             İlan       50.0%  1/2

    """
  expect fair_odds("odds class.csv", class) == printed(expected)
}

test "the gaps in a choice don't change the draw" with scenarios {
  class = """
    project,Chat app,1
    project,Game,2
    project,Weather,2
    student,Ann,Chat app,Game,Weather
    student,Bo,Chat{each(" ", "\u{a0}")}app,Game,Weather
    student,Cy,Chat app,Weather
    student,Dee,Game,Chat{each(" ", "  ")}app
    student,Eli,Game,Weather
    """
  expected = """
    Seed        7
    Ticket      0
    Assignment  1 of 3

    Student  Place     Choice      Chance  Exactly
    Ann      Chat app  Chat app     33.3%  1/3
                       Game         33.3%  1/3
                       Weather      33.3%  1/3
    Bo       Game      Chat app     33.3%  1/3
                       Game         33.3%  1/3
                       Weather      33.3%  1/3
    Cy       Weather   Chat app     33.3%  1/3
                       Weather      66.7%  2/3
    Dee      Game      Game         66.7%  2/3
                       Chat app      0.0%  0
                       (no place)   33.3%  1/3
    Eli      Weather   Game         66.7%  2/3
                       Weather      33.3%  1/3

    """
  expect fair_odds("draw class.csv --seed 7", class) == printed(expected)
}

test "a name is printed with the gaps that its own row has" with scenarios {
  class = "project,Chat  app,1\nstudent,Ann\u{a0}Lee,Chat app\n"
  expected = "Student  Choice     Chance  Exactly\nAnn\u{a0}Lee  Chat  app  100.0%  1\n"
  expect fair_odds("odds class.csv", class) == printed(expected)
}

test "a name is quoted if it could pass for two, or for having no place" with scenarios {
  class = """
    project,(Open) lab,1
    student,Lee; Ann,(open) LAB
    student,Bo,(Open) lab
    student,Cy
    """
  expected = """
    Assignment 1: chance 1/2, tickets 0 to 0
      "(Open) lab"  "Lee; Ann"
      (no place)    Bo; Cy

    Assignment 2: chance 1/2, tickets 1 to 1
      "(Open) lab"  Bo
      (no place)    "Lee; Ann"; Cy

    """
  expect fair_odds("lottery class.csv", class) == printed(expected)
}
