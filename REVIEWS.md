# Reviews

## 2027-01-08, at d5cf6db
One bug was found, in how names are compared. None was found in the odds, the closing rule, the lottery, the draw or `any`.

### What was tried
- 3,000 random classes with minimums, `any` and shuffled rows went through all four commands, against a model in Python that follows README.md. Projects closed in 1,348 of them, and 75 projects reopened. Every ranking, chance, team size, ticket and place agreed.
- About 90 odd files and seeds: `any` in other spellings and positions, empty classes, capacities up to 2^63, look-alike names, and names that resemble the report's marks. Files were also cut short, doubled, joined, linked and piped in.
- The library was called from another project, with a refused entry, a changed minimum, a blank seed and a student who doesn't exist.
- Classes of up to 3,000 students and 1,000 projects were timed.

### Bugs
**1. A Turkish name can enter twice, if one row has it in capitals.** Run `odds` on:

    project,Game,1
    student,Ayşe Yıldız,Game
    student,AYŞE YILDIZ,Game
    student,Bo,Game

- The right answer is exit code 1, and "line 3: there's already a student". The second name is just the first in capitals, and README.md and NOTES.md say that case doesn't count.
- The program exits with 0 and no warning, and gives each row 1/3. So Ayşe has 2/3 and Bo has 1/3, where each should have 1/2. The library accepts both names too.
- `İpek` and `ipek` also count as two students. And with `project,Kitaplık,1`, the choice `KITAPLIK` is refused as an unknown project.

### For the owner to decide
Each of these is documented, pinned by a test or just what the rule says, but could hurt a class.

1. **A project called Any turns the word off, with no warning.** Take Chat, Game and Any with one place each, and three students who rank `Chat,any`. Every draw leaves one of them out while Game is empty. It's the same for `project,any,0`. This is NOTES.md's open question, and the ticket's two must-holds make no such exception.
2. **A volunteer can go where nobody needs them, while a team closes for want of one.** Take `project,Chat,2` and `project,Game,3,3`. Ann and Bo list only Game, and Cy lists only `any`. Cy goes to Chat, which nobody named, so Game closes and Ann and Bo get nothing. With Cy in Game, all three would have a place.
3. **Two seeds can look the same in print, and pick different winners.** Ann, Bo and Cy want the one place in Game. The seed `Café` gives it to Cy if the accent is part of the letter (U+00E9), and to Bo if it's separate (U+0301). Neither is printed in quotes, so someone who retypes the seed may not get the published draw. Copying it works, and dice aren't affected.
4. **Look-alike names each get a chance,** as README.md warns. The likeliest to happen by accident is `O'Neil` beside `O’Neil`, since phones change the apostrophe.
5. **Many small teams with `any` take minutes, at sizes below those that README.md times.** Here everyone ranks three projects, mostly the popular ones, and then `any`. With 2,000 students and 500 projects of 3 to 5 places, `draw` took 101 seconds and 6.9 GB. With 3,000 students and 750 projects of 5 to 7 places, each with a minimum of one less, `projects` took 155 seconds (19 without `any`). With 400 students and 100 projects, every command took under a second.
