# Reviews

## 2027-01-08, at cc881a2
**No bug found.**

### What was tried
All of it was on the built program. Answers were compared with a plain model that was written for this review.

- **`--check`:** 8,115 random levels, with comments, ragged rows, CR LF and byte-order marks, at the usual budget and a small one. Verdicts, findings, their order and the exit codes agreed, and all 4,129 trap routes replayed.
- **The way out after a check:** 5,550 steps of following, straying, undoing and rewinding, on 222 random levels at budgets of 1 to 25, with the list open and closed. The lamp, "Exit" and every route agreed. From 25 random places in the Keep, `x` took at most 0.2 s, and each route replayed.
- **The file:** reached through a link, the link pointed elsewhere, the file and its folder replaced, cut short, broken and mended, and edited during a check, a draft, a question and Ctrl-Z.
- **The terminal:** keys twice and in bursts, help and the editor over the list, sizes down to 1 by 1, the largest and smallest budgets, slow pastes and ones of 1.1 MB, and four signals with an unsaved draft.
- **Size:** rooms and mazes of 800,000 tiles, and maps with thousands of drops, gates or switches. None of these checks took more than 11 s.

### For the owner to decide
Each of these was seen, and follows the rules as they're written, but could hurt a designer.

1. **The check's route can be far longer than the shortest.** Take `.*@`, then ten lines of `.#.`, then `...`, with `--budget 1`. After a check, `x` offers `↓×11 ←×2 ↑×11 →`, and "Exit" says "within 25 steps", though the exit is one step to her left. On the Keep, 60 steps along the route from the start, "Exit" says 55 steps while the route on show has 75 left.
2. **Closing the terminal loses an unsaved draft.** Press `e`, type, and close it. There's no copy anywhere.
3. **A half-written file shortens the walk for good.** Walk three steps down in `@*` over three lines of `.`. Have another program write the same text again, pausing for 0.4 s after the first line. She's back at the start, and the notice that a step was impossible has been replaced by one that doesn't mention it.
4. **Loose keys defeat the check, even if there's no door for them.** In an open room, `--check` gave up with exit code 4 after 31 s with 101 keys, and after 174 s with 993. It prints nothing meanwhile, and a publishing script would refuse these sound levels.
5. **Ctrl-S separates a hard link.** The file's other name keeps the old text. Symbolic links are kept.

NOTES.md says that the list takes only the keys that it names, but End moves the selection too. That does no harm.
