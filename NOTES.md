# Notes

## Rules that always hold
1. If my entry is valid, it's accepted, with my choices in the order that I gave them. A project keeps the capacity that it was given.
2. A name is the same name whatever its case (by Turkish rules or English ones), its invisible characters and the spaces around it, and however its accents and the gaps between its words are typed. So I can enter only once, and so can a project, and my choice finds its project.
3. If I end my ranking with `any`, my own choices come first, in my order, and every other project follows once. Those count as listed in every rule here, and no draw leaves me without a place while an open project has room. But in a class with a project called Any, the word names that project, at any rank, and adds no others.
4. What closes follows from the published rule alone, and never from luck or the order of the rows. A project doesn't stay closed if reopening just that one would leave no project short, as README.md defines that.
5. Closing a project gives us the same odds, lottery and draws as giving it a capacity of 0.
6. My chances are what I'd get if we all ate our favorite remaining project at the same speed.
7. Anyone who ranks the projects as I do has the same chances as I have. No classmate has a better chance than I have at my first choice, or at my top two, and so on.
8. Every class gets a lottery, and it gives me exactly the chances that were published, with no rounding.
9. No draw gives me more than one project, or one that I didn't list.
10. No draw puts more students in a project than it has places, or anyone in a closed project or on a team that's smaller than its minimum.
11. Every draw gives each team a size that `projects` showed. Luck changes that size, or the number of us with no place, by at most one.
12. The same class and the same seed always give the same draw, and the draw favors no ticket.
13. A published draw can be repeated. A class that was accepted keeps its odds, its lottery and its draws in later versions, unless it has a repeat, U+2800 or one of U+FFF9 to U+FFFB.
14. I can tell from a draw exactly what its seed was. The Seed line has only printable ASCII, and two different seeds never give the same line.

## Other rules that a user would notice
- The file is UTF-8, with commas and no header. Its rows may come in any order, and blank rows and blank cells after the name are skipped. So `project,Maps,,3` has three places and no minimum.
- Several byte-order marks at the start of a row are all skipped, as an empty export may be among those that were joined. A mark inside a quoted cell stays in the cell.
- The command stops at one mistake in the class, and gives its line.
- A capacity may be 0, a ranking may be empty, and so may the whole class. A ranking has no ties.
- An invisible character doesn't split a run of white space, and alone it isn't a space.
- A dot above an `i` never counts, even if it's typed twice or after another accent. On any other letter it's an accent.
- When a tie between projects comes down to their names, `ß` sorts as `ss`, and an accented letter sorts as one character, however it was typed.
- An assignment is complete when it settles every student, with a project or with no place.
- The command refuses a seed that's blank or isn't UTF-8. If `--seed` is given twice, the last one counts.
- A name is printed in quotes, as a JSON string, if it has a semicolon or a control character, or starts with a quote or a parenthesis.
- Percentages are rounded to a tenth, halves up. A chance that would wrongly round to 0% or 100% is shown as <0.1% or >99.9%.
