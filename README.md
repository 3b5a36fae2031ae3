# Fair Odds for Class Projects

A Stet library, and a small command, for sharing out a class's project places. It turns students' rankings into exact chances by the probabilistic serial method, breaks those into a weighted list of assignments, and draws one from a seed.

## The command
Write the class as a CSV file, such as examples/class.csv. A project has a capacity, and a student lists the projects that they'd accept, favorite first.

    project,Chat app,1
    project,Game,2
    project,Weather,2
    student,Ann,Chat app,Game,Weather
    student,Bo,Chat app,Game,Weather
    student,Cy,Chat app,Weather
    student,Dee,Game,Chat app
    student,Eli,Game,Weather

Then build the command and run it:

    stet build -o tmp/fair-odds
    tmp/fair-odds odds examples/class.csv       # each student's chances
    tmp/fair-odds lottery examples/class.csv    # every assignment that can be drawn
    tmp/fair-odds draw examples/class.csv --seed "4 1 6 2"

The draw begins:

    Seed        4 1 6 2
    Ticket      1
    Assignment  2 of 3

    Student  Place     Choice      Chance  Exactly
    Ann      Weather   Chat app     33.3%  1/3
                       Game         33.3%  1/3
                       Weather      33.3%  1/3

**Publish the file and the lottery first, and then choose the seed in public,** say by rolling dice. Whoever can try several seeds, or reorder the file once they know the seed, can choose the result.

The exit code is 1 for a mistake in the class, 2 for a wrong command line or a file that can't be read, and 3 if output was lost.

## The library
Add this folder to your project with `stet add FOLDER class/fair_odds`.

```stet
import class/fair_odds { Draw, Lottery, Odds, Roster }

fn main() {
  var roster = Roster.new()
  roster.add_project("Chat app", 1)
  roster.add_student("Ann", ["Chat app"])
  roster.add_student("Bo", ["Chat app"])

  // Students and projects are numbered from 0, in the order they were added.
  odds = Odds(roster)
  Console.print("Ann's chance is {odds.chance(0, 0)}")

  draw = Draw(Lottery(odds), "4 1 6 2")
  if draw.places[0] is some(project) { Console.print("She gets {roster.projects[project].name}") }
}
```

A Lottery's `assignments` are the weighted list. examples/basic.stet is a longer example.

## Checking a draw
The lottery deals N tickets, numbered from 0, to its assignments. Let B be the number of bits in N. To find the winner:

1. Take the SHA-256 digests of `0:SEED`, `1:SEED`, `2:SEED` and so on, in UTF-8.
2. Join the fewest unused digests that have B bits, read them as one big-endian number, and keep its lowest B bits.
3. If that's below N, it's the winning ticket. Otherwise repeat step 2.

## What's proved, and what's tested
These are proved for every roster, whenever the library returns an answer:

- Every assignment that can be drawn respects the capacities, and gives each student at most one project, which they listed (src/lottery.stet).
- The assignments' weights add up to 1, and give each student exactly their published chance of each project (src/lottery.stet).
- Students with the same ranking have the same chances. No classmate is likelier than you to get one of your top choices, however many of them you count (src/odds.stet).
- The chances follow the method: a student eats a project from when all that they prefer have closed until it closes too, no more is eaten than there is, and a project closes early only if it's used up (src/eating.stet).
- A draw gives the places of the assignment that holds the winning ticket (src/draw.stet).

These are only tested:

- That there always is an answer. The search for assignments would panic if it got stuck, and the loops aren't proved to end.
- That a seed picks the ticket that the recipe above gives, and that all tickets are equally likely, which rests on SHA-256.
- That luck changes a team's size, or the number of students with no place, by at most one.
- That fractions are in lowest terms. That reducing one loses nothing is checked on every call.
- Reading the file, matching names to projects, and all that's printed. test/audit.py checks the command's output for 1,000 students against a separate version in Python.

There's no limit on a class's size, but the lottery grows roughly with its square. With 100 projects, a draw took 0.1 seconds for 1,000 students, and 16 seconds and 2 GB for 10,000.
