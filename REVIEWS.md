# Reviews

## 2027-01-08, at d5cf6db
One bug was found, in how names are compared. None was found in the odds, the closing rule, the lottery, the draw or `any`.

### What was tried
- 3,000 random classes with minimums, `any` and shuffled rows went through all four commands, against a model in Python that follows README.md. Projects closed in 1,348 of them, and 75 projects reopened. Every ranking, chance, team size, ticket and place agreed.
- About 90 odd files and seeds: `any` in other spellings and positions, empty classes, capacities up to 2^63, look-alike names, and names that resemble the report's marks. Files were also cut short, doubled, joined, linked and piped in.
- The library was called from another project, with a refused entry, a changed minimum, a blank seed and a student who doesn't exist.
- Classes of up to 3,000 students and 1,000 projects were timed.

### Bugs
**1. A Turkish name can enter twice, if one row has it in capitals.** Run `odds` on:

    project,Game,1
    student,Ayşe Yıldız,Game
    student,AYŞE YILDIZ,Game
    student,Bo,Game

- The right answer is exit code 1, and "line 3: there's already a student". The second name is just the first in capitals, and README.md and NOTES.md say that case doesn't count.
- The program exits with 0 and no warning, and gives each row 1/3. So Ayşe has 2/3 and Bo has 1/3, where each should have 1/2. The library accepts both names too.
- `İpek` and `ipek` also count as two students. And with `project,Kitaplık,1`, the choice `KITAPLIK` is refused as an unknown project.

### For the owner to decide
Each of these is documented, pinned by a test or just what the rule says, but could hurt a class.

1. **A project called Any turns the word off, with no warning.** Take Chat, Game and Any with one place each, and three students who rank `Chat,any`. Every draw leaves one of them out while Game is empty. It's the same for `project,any,0`. This is NOTES.md's open question, and the ticket's two must-holds make no such exception.
2. **A volunteer can go where nobody needs them, while a team closes for want of one.** Take `project,Chat,2` and `project,Game,3,3`. Ann and Bo list only Game, and Cy lists only `any`. Cy goes to Chat, which nobody named, so Game closes and Ann and Bo get nothing. With Cy in Game, all three would have a place.
3. **Two seeds can look the same in print, and pick different winners.** Ann, Bo and Cy want the one place in Game. The seed `Café` gives it to Cy if the accent is part of the letter (U+00E9), and to Bo if it's separate (U+0301). Neither is printed in quotes, so someone who retypes the seed may not get the published draw. Copying it works, and dice aren't affected.
4. **Look-alike names each get a chance,** as README.md warns. The likeliest to happen by accident is `O'Neil` beside `O’Neil`, since phones change the apostrophe.
5. **Many small teams with `any` take minutes, at sizes below those that README.md times.** Here everyone ranks three projects, mostly the popular ones, and then `any`. With 2,000 students and 500 projects of 3 to 5 places, `draw` took 101 seconds and 6.9 GB. With 3,000 students and 750 projects of 5 to 7 places, each with a minimum of one less, `projects` took 155 seconds (19 without `any`). With 400 students and 100 projects, every command took under a second.

## 2027-01-08, a second review, at 4a8d9bd
Two more bugs were found, both with characters that can't be seen. The Turkish bug above is still there.

### What was tried
- Five earlier versions, one from the end of each ticket, were built and given 600 random classes (those with minimums only went to the version that has them). All 5,400 odds, lotteries and draws matched today's, byte for byte.
- Every character of Unicode 14 was tried in a name, against its other cases and its composed and decomposed forms. Of 20,531 pairs, only the known `ı` and `I` weren't the same name.
- Every character but NUL was put in a seed, and copied back from the draw. All came back, apart from 128 private-use ones (U+10FE80 to U+10FEFF), which are refused as not UTF-8.
- 10,000 seeds of twenty dice fell evenly on five tickets, with 1,931 to 2,044 each.
- About 20 odd command lines were tried, as were stray quotes, line numbers after cells of several lines, and README.md's sample output. A caller of the library copied a roster, and changed it after working out its odds.
- One student at a time added `any`, in classes with minimums, to see whether it could hurt them.
- Other shapes of class were timed: 300 projects of one place, 2,000 projects for 30 students, two projects for 10,000, and a ring of 1,000. None took over 5 seconds.

### Bugs
**1. A seed can hide a blank character that changes the winner.** Save this as class.csv:

    project,Game,1
    student,Ann,Game
    student,Bo,Game
    student,Cy,Game

Then draw with README.md's dice, followed by U+2800. That's the Braille pattern with no dots, which prints as a blank.

    tmp/main draw class.csv --seed "4 1 6 2 5 3 3 6 1 2 4 6 5 1 3 2 6 4 5 2$(printf '\342\240\200')"

- The right answer shows the seed in quotes, ending in `5 2\u2800"`, as it does for U+200B. README.md says that a seed with an invisible character or a stray space is quoted, and NOTES.md's rule 11 says that I can tell exactly what the seed was.
- The program prints it with no quotes or escape, so the line looks just like the dice that the class saw rolled. Those dice give Game to Bo. With one U+2800 it goes to Ann, and with three to Cy. So whoever types the seed can choose the winner, and it only comes out if someone repeats the draw or looks at the bytes.

**2. A student can enter twice by adding a blank character to their name.** Run `odds` on the file that this prints:

    printf 'project,Game,1\nstudent,Ann,Game\nstudent,Ann\342\240\200,Game\nstudent,Bo,Game\n'

- The right answer is exit code 1, and "line 3: there's already a student", as it is for U+200B. README.md and NOTES.md say that invisible characters don't count.
- The program exits with 0, and prints two rows that both read `Ann`, with no quotes. So Ann has 2/3 and Bo has 1/3, where each should have 1/2. The library accepts both names too.
- U+FFF9, which the table itself gives no width, does the same. Either one alone is accepted as a name, though NOTES.md says that a name with nothing to see is blank. A project can be entered twice with U+2800 too, which doubles its places for those who use `any`.
- The test "any other character makes a different name" pins this, by taking "invisible" to mean what Unicode calls default ignorable. Neither document gives that limit.

### For the owner to decide
1. **Adding `any` can cost a student a certain place.** README.md recommends the word, and doesn't warn of this. Take `project,Chat,3,3` and `project,Game,3,3`. Ann lists `Chat`, Bo `Chat,Game`, Cy `Game,Chat` and Dee `Game`. Game closes, and Ann is sure to get Chat. If she writes `Chat,any`, Game has one more listing, so Chat closes instead, and she has a 1/4 chance of no place. That's what the closing rule says, and it can reward a short ranking. It's rare: in 300 classes of 24, with three choices each among eight teams of 3 or 4, adding the word took away that student's favorite in 29 of 7,200 tries, and raised their chance of no place in 6.
2. **A draw doesn't show that the file was reordered after it was published.** README.md warns of someone doing this on purpose, but sorting a spreadsheet does it too. With bug 1's class and the plain dice, swapping Ann's and Bo's rows moves Game from Bo to Ann. Both draws say "Ticket 1" and "Assignment 2 of 3", with the same odds.
3. **The lottery can be too long to publish,** as README.md says to do. With three choices each and then `any`, `lottery` printed 11 MB for 200 students and 50 projects, and 469 MB (31,725 assignments) for 1,000 and 100. For 24 and 8, it had 18 assignments.
4. **A row with its name left out is accepted.** If Chat and Game are projects, `student,Chat,Game` enters a student called Chat, who ranks only Game. There's no warning.
5. **More look-alikes that could happen by accident each get a chance.** They include `Νίκος` and `ΝΙΚΟΣ` (Greek capitals drop the accent), `Ann` and the full-width `Ａｎｎ`, and `Ștefan` and `Ştefan`.
6. **Two exports can't be joined if they have byte-order marks and quote every cell.** The second one's first row is refused with "an unquoted cell contains a quote", though every cell looks quoted. Without the quotes it works, and is tested.
