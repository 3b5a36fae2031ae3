# Notes

## Open questions
None.

## Rules that always hold
1. No draw puts more students in a project than it has places.
2. No draw gives me more than one project, or one that I didn't list.
3. The lottery gives me exactly the chances that were published, with no rounding.
4. Anyone who ranks the projects as I do has the same chances as I have.
5. My chances are what I'd get if we all ate our favorite remaining project at the same speed, with no places in the closed ones.
6. No classmate has a better chance than I have at my first choice, or at my top two, and so on.
7. The same class and the same seed always give the same draw, and the draw favors no ticket. A class that was accepted keeps its odds, its lottery and its draws in later versions, unless it has a repeat, U+2800 or one of U+FFF9 to U+FFFB.
8. If my entry is valid, it's accepted, with my choices in the order that I gave them. A project keeps the capacity that it was given.
9. Every class gets a lottery.
10. Luck changes my team's size, or the number of us with no place, by at most one.
11. I can tell from a draw exactly what its seed was. The Seed line has only printable ASCII, and two different seeds never give the same line.
12. However the gaps between the words of my name are typed, and whatever spaces or invisible characters I put around it, I can enter only once. Nor can I enter again by changing its case, by Turkish rules or English ones. The same goes for a project.
13. My choice finds its project, however its case and the gaps between its words are typed.
14. No draw puts me on a team that's smaller than its minimum.
15. A project doesn't stay closed if reopening just that one would leave no project short. An open project is short if its minimum is 2 or more, and everyone's chances of it add up to less.
16. Every draw gives each team a size that `projects` showed, and a closed project nobody.
17. What closes follows from the published rule alone, and never from luck or the order of the rows.
18. Closing a project gives us the same odds, lottery and draws as giving it a capacity of 0.
19. If I end my ranking with `any`, my own choices come first, in my order, and every other project follows once. Those count as listed in every rule here.
20. If I end my ranking with `any`, no draw leaves me without a place while an open project has room.

Rules 19 and 20 are about the word, and not about a project called Any. In a class that has one, the word names that project, at any rank, and adds no others.

## Other rules that a user would notice
- Names that differ only in case, surrounding spaces, invisible characters or how an accent was typed are the same name. An invisible character doesn't split a run of white space, and alone it isn't a space.
- A dot above an `i` never counts, even if it's typed twice or after another accent. On any other letter it's an accent.
- A blank or repeated name, an unknown project or a project that's ranked twice is refused. The command stops at one such mistake, and gives its line.
- An assignment is complete when it settles every student, with a project or with no place. Nobody is given or offered a project that they didn't list, even if it has room.
- A ranking has no ties.
- A capacity may be 0, a ranking may be empty, and so may the whole class.
- The file is UTF-8, with commas and no header. Its rows may come in any order, and blank rows and blank cells after the name are skipped. So `project,Maps,,3` has three places and no minimum.
- Several byte-order marks at the start of a row are all skipped, as an empty export may be among those that were joined. A mark inside a quoted cell stays in the cell.
- A project with a capacity of 0 can't be given a minimum, so `project,NAME,0,1` is refused.
- A project that nobody lists closes if its minimum is 2 or more. One with no minimum never closes, even if it has no places.
- When a tie between short projects, or between those that `any` adds, comes down to their names, those are compared as they are for repeats, except that `i`, `İ` and `ı` stay apart. So `ß` sorts as `ss`, and an accented letter sorts as one character, however it was typed.
- The order of the rows never changes the odds, but it can change which assignments deliver them.
- A seed is used exactly as it's typed. The command refuses one that's blank or isn't UTF-8. If `--seed` is given twice, the last one counts.
- A name is printed in quotes, as a JSON string, if it has a semicolon or a control character, or starts with a quote or a parenthesis.
- Percentages are rounded to a tenth, halves up. A chance that would wrongly round to 0% or 100% is shown as <0.1% or >99.9%.
