# Notes

## Open questions
- The spec asks for "complete assignments", but gives each student "at most one" project. Here an assignment is complete when it settles every student, with a project or with no place. Nobody is put in a project that they didn't list, even if it has room. Should they be offered one afterward?
- May a student rank two projects equally? Here they can't, since the method needs one favorite at a time.

## Rules that always hold
1. No draw puts more students in a project than it has places.
2. No draw gives me more than one project, or one that I didn't list.
3. The lottery gives me exactly the chances that were published, with no rounding.
4. Anyone who ranks the projects as I do has the same chances as I have.
5. My chances are what I'd get if we all ate our favorite remaining project at the same speed.
6. No classmate has a better chance than I have at my first choice, or at my top two, and so on.
7. The same class and the same seed always give the same draw, and the draw favors no ticket.
