# Notes

## Open questions about the spec
SPEC.md is a short brief. These are the readings that the program follows until the owner says otherwise.

- **Does a door use up its key?** Yes, and the door then stays open. Spending a key on the wrong door is the classic way to spoil a dungeon.
- **What does a switch do?** Each step onto it flips every gate on its circuit. There are three circuits.
- **What is a dead end?** Any position from which the exit can't be reached, even if there's still room to walk. A position is where the player stands, together with the state of the keys, doors and switches.
- **What does the budget count?** Positions whose moves have been tried, counted afresh from each position that's judged. It isn't time, so a verdict is the same on every machine.
- **Does a rewind land before or after the step that spoiled the level?** Just before it, so that she can choose again.
- **Does an attainable step settle the unknown ones before it?** No. In the Treasury, the start stays unknown after a later step is attainable. It could be marked attainable too, but then `x` would have no route to show from there.
- **When is an exit found?** When its turn comes to be explored, so it counts against the budget, and `@..*` needs 4. Counting it at first sight would settle more positions on the same budget.
- **Must an edit by another program be noticed at once?** No, within a quarter of a second, and a key that's pressed meanwhile acts on the old level. The file could also be read before each key.
- **Should a draft survive closing the terminal?** It doesn't, since it's only printed there. A recovery file would keep it, but the program may write only to the level.

## Rules that must always hold
1. The lamp says hopeless only if no sequence of moves reaches the exit from there.
2. The lamp says attainable only if some sequence of moves does.
3. The lamp says unknown only when the budget has run out, and never after a step that's known to be hopeless. The tool never explores past its budget.
4. Every suggested route replays legally, key for key, and ends where it says it will.
5. A route that's called the shortest is the shortest.
6. A rewind blames a step outright only if the level could be finished before it, and couldn't after it.
7. No verdict or route outlives an edit of the level.
8. A move is refused only for a true reason. It changes only the key, door or circuit of the tile that it enters.
9. The screen says that the budget ran out only if it did.
10. An edit keeps the budget, and every step up to the first that's no longer legal.
11. Esc throws away changes, and Ctrl-S replaces another program's edit, only while the screen is asking whether to.

## Other rules that a user would notice
- A walk ends at an exit, so no route passes through one.
- Past the end of a row or the edge of the map there's no way through, so a level needs no outer wall.
- A switch with no gates does nothing, and a door with no key is allowed.
- A refused move says why, and doesn't count as a step.
- The lamp shows attainable as soon as an exit is found, while the search for a dead end carries on.
- A step that she hurried past is marked `·` until it's judged. Such steps are judged only as needed to find the one to blame.
- If the position before the first hopeless step is unknown, a rewind lands there, and says that the level may have been spoiled earlier.
- Changing the budget keeps every attainable or hopeless verdict, and forgets the unknown ones.
- Straying from a route plans a new one. Undo, rewind, restart, an edit or a new budget dismisses it.
- A route's marks on the map stop where it first crosses itself, and more appear as she follows it.
- Any change to the file counts as an edit, even one to a comment.
- A level that can't be read at the start is an error, with exit code 1. Later, that only turns the lamp off.
- The editor saves a level that has a mistake, keeps CR LF line ends, and drops a byte-order mark.
- A draft that's unsaved at Ctrl-C or a signal is printed.
