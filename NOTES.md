# Notes

## Rules that must always hold
1. The lamp says hopeless only if no sequence of moves reaches the exit from there, and attainable only if some sequence does. That holds whether the verdict comes from a walking search or from the check.
2. The lamp says unknown, and the screen says that the budget ran out, only if it did. The lamp is never unknown after a step that's known to be hopeless.
3. The tool never explores past either budget. No key raises the walking budget above 12,800,000, or the check's above 8,000,000, and a refused `+` changes no budget, verdict or route.
4. Every suggested route replays legally, key for key, and ends where it says it will. One that's called the shortest is the shortest. Every trap that's listed has such a route, whose last step is the one that spoils the level.
5. Every run that's shown of a route has its true count. A route that doesn't fit is cut between whole runs, and ends with `…`.
6. A move is refused only for a true reason. It changes only the key, door or circuit of the tile that it enters.
7. A rewind blames a step outright only if the level could be finished before it, and couldn't after it.
8. A complete check misses no trap and nothing unreached, and nothing that it calls unreached can be entered. An incomplete one calls nothing unreached.
9. After a complete check, no step is unknown, and a rewind blames its step outright. If the lamp says attainable, `x` finds a route to an exit and "Exit" gives its distance, whatever the walking budget.
10. No verdict, route or check outlives an edit of the level. An edit keeps both budgets, and every step up to the first that's no longer legal.
11. Esc throws away changes only while the screen is asking whether to. Another program's edit is replaced only by Ctrl-R, in answer to a question about that very edit. Keeping a draft never changes a file that's already there.

## Other rules that a user would notice
**Walking**
- A walk ends at an exit, so no route passes through one.
- Past the end of a row or the edge of the map there's no way through, so a level needs no outer wall.
- A switch with no gates does nothing, and a door with no key is allowed.
- A refused move says why, and doesn't count as a step.

**Verdicts**
- The walking budget counts positions whose moves have been tried, afresh from each position that's judged. An exit counts when its turn comes to be explored, so `@..*` needs 4.
- The lamp shows attainable as soon as an exit is found, while the search for a dead end carries on.
- A step that she hurried past is marked `·` until it's judged. Such steps are judged only as needed to find the one to blame.
- An attainable step doesn't settle the unknown ones before it. Changing the budget forgets the unknown ones.

**Routes**
- Straying from a route plans a new one, except that it dismisses a trap's. Undo, rewind, restart, an edit or a new walking budget dismisses any route.
- A route that she's following isn't swapped for a shorter one that "Exit" comes to know of. Pressing `x` again offers that one.
- A route's marks on the map stop where it first crosses itself, and more appear as she follows it.
- On a screen of fewer than 19 rows, the route's line is hidden while the help is open, since the help could cover part of a count.

**The check**
- She can walk while the list is open. The list takes only up and down (with `k` and `j`), Home, End, Page Up, Page Down, Enter, Esc, `+` and `-`.
- The check explores the nearest regions first, and its findings appear when it ends. Their marks stay on the map after the list is closed, even if the budget ran out.
- An incomplete check tells the lamp nothing, and offers no route to the exit.
- A check that Esc stopped begins again at the next `c`.
- A list that's open when the level breaks or goes missing comes back when it's mended.

**The file**
- Any change to the file counts as an edit, even one to a comment. A key that's pressed before the change is noticed acts on the old level.
- A level that can't be read at the start is an error, with exit code 1. Later, that only turns the lamp off.
- The editor saves a level that has a mistake, keeps CR LF line ends, and drops a byte-order mark.
- The question about replacing the file stands from the moment that Ctrl-S asks it, so Ctrl-R answers even if it arrives together with Ctrl-S.
- Typing, moving the editor's cursor, Esc or a failed save withdraws that question. Ctrl-S asks it again.
- A file whose bytes can't be read is never replaced, since a change to it couldn't be seen. Ctrl-S says why, and the draft stays open.
- SIGHUP counts as closing the terminal, even if the terminal is still there. The draft is then printed as well as kept.
