# Notes

## Open questions about the spec
The program follows these readings until the owner says otherwise.

- **Does Ctrl-R answer a question that hasn't been drawn yet, as when it arrives together with Ctrl-S?** Yes. The question stands from the moment that Ctrl-S asks it, and no slip of one key can both ask and answer. Ctrl-R could instead be ignored until the question has been on the screen.

## Rules that must always hold
1. The lamp says hopeless only if no sequence of moves reaches the exit from there.
2. The lamp says attainable only if some sequence of moves does.
3. The lamp says unknown only when the budget has run out, and never after a step that's known to be hopeless. The tool never explores past either budget.
4. Every suggested route replays legally, key for key, and ends where it says it will.
5. A route that's called the shortest is the shortest.
6. A rewind blames a step outright only if the level could be finished before it, and couldn't after it.
7. No verdict, route or check outlives an edit of the level.
8. A move is refused only for a true reason. It changes only the key, door or circuit of the tile that it enters.
9. The screen says that the budget ran out only if it did.
10. An edit keeps both budgets, and every step up to the first that's no longer legal.
11. Esc throws away changes only while the screen is asking whether to. Another program's edit is replaced only by Ctrl-R, in answer to a question about that very edit.
12. Every trap that's listed is real: its route replays legally, key for key, and its last step is the one that spoils the level.
13. A complete check misses no trap and nothing unreached, and nothing that it calls unreached can be entered. An incomplete one calls nothing unreached.
14. What the check tells the lamp is true. After a complete check, no step is unknown, and a rewind blames its step outright.
15. After a complete check, if the lamp says attainable, `x` finds a route to an exit and "Exit" gives its distance, whatever the walking budget.
16. Keeping a draft never changes a file that's already there.
17. No key raises the walking budget above 12,800,000, or the check's above 8,000,000. A refused `+` changes no budget, verdict or route.
18. Every run that's shown of a route has its true count. A route that doesn't fit is cut between whole runs, and ends with `…`.

## Other rules that a user would notice
- A position is where the player stands, together with the state of the keys, doors and switches. A dead end is any position from which the exit can't be reached, even if there's still room to walk.
- The walking budget counts positions whose moves have been tried, afresh from each position that's judged. An exit counts when its turn comes to be explored, so `@..*` needs 4.
- An attainable step doesn't settle the unknown ones before it.
- A walk ends at an exit, so no route passes through one.
- Past the end of a row or the edge of the map there's no way through, so a level needs no outer wall.
- A switch with no gates does nothing, and a door with no key is allowed.
- A refused move says why, and doesn't count as a step.
- The lamp shows attainable as soon as an exit is found, while the search for a dead end carries on.
- A step that she hurried past is marked `·` until it's judged. Such steps are judged only as needed to find the one to blame.
- If the position before the first hopeless step is unknown, a rewind lands there, and says that the level may have been spoiled earlier.
- Changing the budget keeps every attainable or hopeless verdict, and forgets the unknown ones.
- Straying from a route plans a new one, except that it dismisses a trap's. Undo, rewind, restart, an edit or a new walking budget dismisses any route.
- On a screen of fewer than 19 rows, the route's line is hidden while the help is open, since the help could cover part of a count.
- A route's marks on the map stop where it first crosses itself, and more appear as she follows it.
- Any change to the file counts as an edit, even one to a comment. It's noticed within a quarter of a second, and a key that's pressed meanwhile acts on the old level.
- A level that can't be read at the start is an error, with exit code 1. Later, that only turns the lamp off.
- The editor saves a level that has a mistake, keeps CR LF line ends, and drops a byte-order mark.
- Typing, moving the editor's cursor, Esc or a failed save withdraws the question about replacing the file. Ctrl-S asks it again.
- A file whose bytes can't be read is never replaced, since a change to it couldn't be seen. Ctrl-S says why, and the draft stays open.
- SIGHUP counts as closing the terminal, even if the terminal is still there. The draft is then printed as well as kept.
- If a draft's file can't be made, as in a read-only folder, the draft is only printed, so it's lost if the terminal has gone.
- The check's budget counts regions, nearest first. A region is all that she can walk between both ways without changing a key, door or switch.
- The check's findings appear when it ends. Their marks stay on the map after the list is closed, even if the budget ran out.
- An incomplete check tells the lamp nothing, and offers no route to the exit.
- She can walk while the check's list is open. The list takes only up and down (with `k` and `j`), Enter, Esc, `+` and `-`.
- The check's route to the exit is used only where the walking budget runs out first. It's never called the shortest, and "Exit" gives its length as "within" so many steps.
- After a complete check, `x` and "Exit" still wait for the walking search, which takes seconds with a budget in the millions.
- If `x` is still saying that the budget ran out when a check completes, the route takes that message's place.
- A route that she's following stays as it is, even once "Exit" knows of a shorter one. Pressing `x` again offers that one.
- A check that Esc stopped begins again at the next `c`.
- A list that's open when the level breaks or goes missing comes back when it's mended.
