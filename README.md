# Fair Odds for Class Projects

When most of a class wants the same few projects, this program shares out the places fairly. It turns the students' rankings into exact chances, builds a lottery that gives precisely those chances, and draws from it in a way that anyone can check. It's a Stet library with a small command, and it uses the probabilistic serial method.

## Running a draw
Build the command first, from this folder:

    stet build -o tmp/fair-odds

**1. Write the class** as a CSV file. A project's row gives its capacity, and may give a [minimum](#minimum-teams) after it. A student's row lists the projects that they'd accept, favorite first, and may end with [`any`](#taking-any-project). This is examples/class.csv:

    project,Chat app,1
    project,Game,2
    project,Weather,2
    student,Ann,Chat app,Game,Weather
    student,Bo,Chat app,Game,Weather
    student,Cy,Chat app,Weather
    student,Dee,Game,Chat app
    student,Eli,Game,Weather

Check the names against your class list, since someone who enters under [two different names](#names-and-files) gets a chance for each.

**2. Look at the teams,** while you can still change the projects or ask for longer rankings.

    tmp/fair-odds projects examples/class.csv

It prints:

    Project     Listed  Minimum  Places  Team
    Chat app    4       -        1       1
    Game        4       -        2       2
    Weather     4       -        2       1 or 2
    (no place)                           0 or 1

Listed counts the students who list the project, and Team is the size or two sizes that a draw can give.

**3. Publish the file, the odds and the lottery.** The odds are each student's exact chances, and the lottery lists every assignment that can be drawn, with the tickets that it holds. A large class's lottery can be [very long](#size-and-speed).

    tmp/fair-odds odds examples/class.csv
    tmp/fair-odds lottery examples/class.csv

From now on, leave the file exactly as it is. Merely sorting it can change the winner, while the draw shows the same ticket and assignment number.

**4. Roll the dice in public,** and write down the numbers. They're the draw's seed. Whoever can try several seeds, or reorder the file once they know the seed, can choose the result. Use twenty dice or more, since the odds only hold if far more seeds were possible than anyone could try. A short seed is still accepted, since its length doesn't show how it was chosen.

**5. Draw.**

    tmp/fair-odds draw examples/class.csv --seed "4 1 6 2 5 3 3 6 1 2 4 6 5 1 3 2 6 4 5 2"

It shows each student their place beside their odds, and begins:

    Seed        4 1 6 2 5 3 3 6 1 2 4 6 5 1 3 2 6 4 5 2
    Ticket      1
    Assignment  2 of 3

    Student  Place     Choice      Chance  Exactly
    Ann      Weather   Chat app     33.3%  1/3
                       Game         33.3%  1/3
                       Weather      33.3%  1/3

Anyone who has the file and the seed can repeat the draw, or [check it without this program](#checking-a-draw).

It's proved that no draw overfills a project or gives a student one that they didn't list, that the lottery gives exactly the published chances, and that students with the same ranking have the same chances. Reading the file and printing the results are only tested. The [full list](#whats-proved-and-whats-tested) is below.

## Taking any project
A student who'd take any project rather than none can end their ranking with `any`:

    student,Ann,Chat app,Game,any

The word stands for all the projects that they didn't name. Those follow their own choices, beginning with the project that the fewest students name, so that volunteers tend to go where they're needed. That counts the students who name it themselves, at any rank, and not through `any`. On a tie, the name that sorts first comes first, with names sorted as in the closing rule below.

Every command prints what it would if the student had typed those projects out. So they're shown with their chances, even the closed ones, and they count in Listed and in the closing rule. No draw leaves that student without a place while an open project has room.

**With minimums, `any` can close a student's own favorite.** Say that Chat and Game each have three places and need three students. Ann lists Chat, Bo lists Chat and then Game, Cy lists Game and then Chat, and Dee lists Game. Game closes, and Ann is sure to get Chat. If she adds `any`, Game has one more listing, so Chat closes instead.

**Nor does a volunteer always go where they're needed.** If Chat has no minimum, Game needs three, two students list only Game and a third only `any`, the third gets Chat and Game closes.

Case, surrounding spaces and invisible characters don't count in the word. It may be a student's only choice, and adds nothing if no project is left. A choice after it is refused.

**Don't call a project Any if you want to offer this.** In such a class the word names that project and adds no others, as it always has, so that a published draw can still be repeated.

## Minimum teams
A project's row may end with a minimum, as in `project,Game,4,3`. It's a whole number from 1 to the capacity, and 1 is the same as none.

Projects that can't reach their minimum close before the odds are published, and never by luck. The odds are worked out as if a closed project had no places. A project's average is the exact sum of everyone's chances of it. An open project is *short* if it has a minimum of 2 or more and its average is below that.

1. While any project is short, close one, and work the odds out again. Close the short project that the fewest students list, at any rank. On a tie, take the smaller average, and then the name that sorts last by Unicode code point, in lower case and ignoring all else that doesn't count in a name. But here `ı` is a letter of its own, and `İ` is `i` followed by U+0307, so `Site` sorts before `Sınav`.
2. Then go once through the closed projects, from the last closed to the first. Reopen each one if, with it open, no project would be short.

**The rule doesn't search for the best set of projects.** Closing others might have placed more students, or given more of them their favorites.

**Closing leaves more students unplaced when rankings are short,** since nobody gets a project that they didn't list. So ask for long rankings, or for ones that end with [`any`](#taking-any-project), and look at the teams before you publish. For examples/minimums.csv, `projects` shows:

    Project     Listed  Minimum  Places  Team
    Chat app    3       -        2       2
    Game        4       3        4       closed
    Maps        4       3        4       3 or 4
    (no place)                           0 or 1

If any project closes, `odds`, `lottery` and `draw` begin with a line such as `Closed: Weather; Quiz`. The rest is what the file would give with no minimums, and a capacity of 0 for those projects. A closed project stays in a student's list, with a chance of 0.

## Names and files
When names are compared, in a file and in the library, any run of white space counts as one space, including tabs, line breaks, no-break spaces and U+2800, the blank Braille pattern. Case, invisible characters and how an accent was typed don't count. A blank or repeated name is refused, and so is a choice that names no project or repeats one. A name is printed as its own row spells it. A name or a cell with only white space and invisible characters is blank.

Exactly these characters count as invisible: U+00AD, U+034F, U+061C, U+115F to U+1160, U+17B4 to U+17B5, U+180B to U+180F, U+200B to U+200F, U+202A to U+202E, U+2060 to U+206F, U+3164, U+FE00 to U+FE0F, U+FEFF, U+FFA0, U+FFF0 to U+FFFB, U+1BCA0 to U+1BCA3, U+1D173 to U+1D17A and U+E0000 to U+E0FFF. They're Unicode 17's default ignorable code points, and U+FFF9 to U+FFFB. **Any other character that isn't white space makes a different name, even if a font shows nothing for it,** as may happen with U+1D159.

The file can't tell a name's language, so `I`, `i`, `İ` and `ı` are one letter, however the dot was typed. That makes `Yıldız` and `YILDIZ` one name, but also `Sıla` and `Sila`, who need something to tell them apart, such as a surname. A dropped accent still makes another name, as in `Νίκος` and `ΝΙΚΟΣ`.

Other look-alikes are different names. `Le An`, `Lean`, `Le-An` and `Lê An` are four students, and a letter from another alphabet makes another name. The file can't tell whether they're one person, who would get a chance for each, so **check the names against your class list before you publish.**

Exports can be joined into one file, since a byte-order mark at the start of any row is skipped. An export has to end with a line break before another is joined to it.

The exit code is 1 for a mistake in the class, 2 for a wrong command line or a file that can't be read, and 3 if output was lost.

## Size and speed
There's no limit on a class's size, but the lottery grows roughly with its square. With 100 projects and five choices each, a draw took 0.3 seconds for 1,000 students, and 38 seconds and 2.4 GB for 10,000. When everyone ranked all 100, it took 0.9 seconds for 1,000, and 7 seconds for 3,000, and 10,000 was stopped after 100 seconds and 4.7 GB. A ranking that ends with `any` costs about as much as a full one. With three choices each and then `any`, a draw took 0.6 seconds for 1,000 students, 5 seconds for 3,000, and 77 seconds and 13 GB for 10,000.

The times depend on the class. With a few very popular projects and `any`, a draw took 24 seconds for 3,000 students and 100 projects, and 88 seconds and 6.8 GB for 2,000 students and 500 projects.

With three choices and `any`, the printed lottery can be megabytes for 200 students, and over 100 MB for 1,000.

The odds are worked out again for each project that closes, and again when it's tried for reopening. With 100 projects, ten choices each and half of the projects closing, `projects` took 0.1 seconds for 1,000 students, and 0.8 seconds for 10,000. With 1,000 projects, of which 619 closed, it took 143 seconds for 10,000.

## The library
Add this folder to your project with `stet add FOLDER class/fair_odds`.

```stet
import class/fair_odds { Draw, Lottery, Odds, Roster }

fn main() {
  var roster = Roster.new()
  roster.add_project("Chat app", 1)
  roster.add_student("Ann", ["Chat app"])
  roster.add_student("Bo", ["Chat app"])

  // Students and projects are numbered from 0, in the order they were added.
  odds = Odds(roster)
  Console.print("Ann's chance is {odds.chance(0, 0)}")

  draw = Draw(Lottery(odds), "4 1 6 2 5 3 3 6 1 2 4 6 5 1 3 2 6 4 5 2")
  if draw.places[0] is some(project) { Console.print("She gets {roster.projects[project].name}") }
}
```

A Lottery's `assignments` are the weighted list. examples/basic.stet is a longer example.

To give a project a minimum, add it and then call `roster.set_minimum("Game", 3)`, which fails with `BadMinimum` unless that's from 1 to the capacity. `Odds(roster)` applies the closing rule, and `odds.closed_projects()` lists what closed. `odds.team_sizes(project)` gives a team's `smallest` and `largest` size, and `odds.unplaced_sizes()` does the same for the students with no place.

## Checking a draw
The lottery deals N tickets, numbered from 0, to its assignments. Let B be the number of bits in N. To find the winner:

1. Take the SHA-256 digests of `0:SEED`, `1:SEED`, `2:SEED` and so on, in UTF-8.
2. Join the fewest unused digests that have B bits, read them as one big-endian number, and keep its lowest B bits.
3. If that's below N, it's the winning ticket. Otherwise repeat step 2.

A seed with any character outside printable ASCII is printed in quotes as a JSON string, with every such character escaped, as in `"Caf\u00e9"` or `"Red\t7"`. A seed with a stray space, a quote or a backslash is quoted too. The seed is the text that the string stands for, and it's used exactly as it was typed.

## What's proved, and what's tested
These are proved for every class:

- The library accepts a project or a student exactly when the name is new and isn't blank, and each of the student's choices names a different project that was added. It keeps the capacity or the ranking as given, and only trims the spaces around the name. Earlier entries are left alone, and a refusal changes nothing (src/roster.stet).
- The library accepts a minimum exactly when its project was added and it's from 1 to the capacity. It's stored as given, and nothing else changes (src/roster.stet).
- If a student's choices end with `any`, their ranking has their own choices first, in their order, and then every other project once. Anyone else's ranking has just their own choices (src/class_file.stet, src/volunteering.stet).
- Every roster gets its odds and its lottery, with no panic and no endless loop (src/odds.stet, src/lottery.stet).
- Every assignment that can be drawn respects the capacities, and gives each student at most one project, which they listed (src/lottery.stet).
- The assignments' weights add up to 1, and give each student exactly their published chance of each project (src/lottery.stet).
- Luck changes a team's size, or the number of students with no place, by at most one. Each is its average, rounded up or down (src/lottery.stet).
- No draw puts anyone on a team that's smaller than its minimum, or in a closed project. Every draw gives each team, and the students with no place, one of the sizes that `team_sizes` or `unplaced_sizes` gave beforehand (src/lottery.stet).
- If a draw leaves a student with no place, every open project that they list is full. For a ranking that ends with `any`, that's every open project (src/lottery.stet).
- No open project is [short](#minimum-teams), and only a project with a minimum of 2 or more closes. Reopening a closed one, alone or with others, would leave some project short (src/closing.stet).
- Students with the same ranking have the same chances. No classmate is likelier than you to get your first choice, or one of your top two, and so on (src/odds.stet).
- The chances follow the probabilistic serial method. Everyone "eats" their favorite remaining project at the same speed, until they've had one place's worth or all their choices have run out. What you ate of a project is your chance of it. A closed project starts with no places, and any other with its capacity (src/eating.stet, src/closing.stet).
- A draw's ticket is the one that the recipe above gives for the exact seed, and its places are those of the assignment that holds that ticket (src/draw.stet).
- A seed is written out in printable ASCII alone (src/quoting.stet). That the Seed line shows this text, and that the seed can be read back from it, so that no two seeds share a line, is only tested.
- In this project's own code, no index is out of range and no number overflows, apart from a count that reaches 2^63. A caller has to pass the number of a student, project or assignment that exists, which is checked on every call.

The proofs stop here:

- They start from names, numbers and choices that have already been read from the file. Reading those, which includes skipping blank cells and byte-order marks, is only tested.
- What they say of `any` doesn't hold in a class that has a project called Any. There the word adds no other projects, so a student who uses it can be left out while one has room.
- They suppose that memory and the stack don't run out, and say nothing of how long a call takes.
- They rely on Stet's packages for big numbers, SHA-256 and Unicode, and don't rule out a panic in the packages that read the file and print the results.
- They don't say which names count as blank, as the same or as `any` (src/spelling.stet). Ignoring case (English or Turkish), invisible characters, and how an accent or a gap was typed is only tested.
- Picking a ticket isn't proved to end, since that depends on SHA-256's output. If that's as good as random, each try succeeds at least half the time, and all tickets are equally likely. The evenness is tested.
- A chance is put in lowest terms by Stet's `gcd`, which isn't proved. That this loses nothing is checked on every call, and that the terms are the lowest is tested. Building the odds and the lottery doesn't use it.

These are only tested:

- That projects close and reopen in the rule's order, with its tie-breaks. What closes is compared with a plain model of the rule for small classes, and with a version in Python for 1,000 students.
- That closing a project gives the very same lottery as a capacity of 0, and that when a team has two sizes, both can be drawn.
- The order of the projects that `any` adds, that the word is accepted as a last choice and refused before another, and that it prints the same as typing the projects out.
- That the order of the file's rows never changes the odds, or what closes.
- That a class keeps the same lottery from one version to the next, so that a published draw can be repeated. The exceptions are a class with a repeat, and one with U+2800 or U+FFF9 to U+FFFB, which earlier versions took for visible characters. The tickets and places are pinned for 300 small classes, and for classes of 30, 150 and 1,000 students.
- Reading the command line, which reason a refusal gives, and all that's printed. test/audit.py checks the command's output for 1,000 students against a separate version in Python.
