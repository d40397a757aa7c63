# Reviews

## 2027-01-08, at cc881a2
**No bug found.**

### What was tried
All of it was on the built program. Answers were compared with a plain model that was written for this review.

- **`--check`:** 8,115 random levels, with comments, ragged rows, CR LF and byte-order marks, at the usual budget and a small one. Verdicts, findings, their order and the exit codes agreed, and all 4,129 trap routes replayed.
- **The way out after a check:** 5,550 steps of following, straying, undoing and rewinding, on 222 random levels at budgets of 1 to 25, with the list open and closed. The lamp, "Exit" and every route agreed. From 25 random places in the Keep, `x` took at most 0.2 s, and each route replayed.
- **The file:** reached through a link, the link pointed elsewhere, the file and its folder replaced, cut short, broken and mended, and edited during a check, a draft, a question and Ctrl-Z.
- **The terminal:** keys twice and in bursts, help and the editor over the list, sizes down to 1 by 1, the largest and smallest budgets, slow pastes and ones of 1.1 MB, and four signals with an unsaved draft.
- **Size:** rooms and mazes of 800,000 tiles, and maps with thousands of drops, gates or switches. None of these checks took more than 11 s.

### For the owner to decide
Each of these was seen, and follows the rules as they're written, but could hurt a designer.

1. **The check's route can be far longer than the shortest.** Take `.*@`, then ten lines of `.#.`, then `...`, with `--budget 1`. After a check, `x` offers `↓×11 ←×2 ↑×11 →`, and "Exit" says "within 25 steps", though the exit is one step to her left. On the Keep, 60 steps along the route from the start, "Exit" says 55 steps while the route on show has 75 left.
2. **Closing the terminal loses an unsaved draft.** Press `e`, type, and close it. There's no copy anywhere.
3. **A half-written file shortens the walk for good.** Walk three steps down in `@*` over three lines of `.`. Have another program write the same text again, pausing for 0.4 s after the first line. She's back at the start, and the notice that a step was impossible has been replaced by one that doesn't mention it.
4. **Loose keys defeat the check, even if there's no door for them.** In an open room, `--check` gave up with exit code 4 after 31 s with 101 keys, and after 174 s with 993. It prints nothing meanwhile, and a publishing script would refuse these sound levels.
5. **Ctrl-S separates a hard link.** The file's other name keeps the old text. Symbolic links are kept.

NOTES.md says that the list takes only the keys that it names, but End moves the selection too. That does no harm.

## 2027-01-08, at 87d5b89
**Two bugs found.** Neither gives a wrong verdict or route.

### Bugs
1. **Ctrl-S can replace another program's edit without the question ever being shown.**
   - *Input:* Open `@.*`, press `e` and right, and type `a`. Have another program write `@..*` to the file, and wait half a second. Then send two Ctrl-S that arrive together (the bytes `13 13` in one write), as a double tap may over a slow link.
   - *Right answer:* The file keeps `@..*`, and the screen asks whether to replace it. By rule 11 in NOTES.md, Ctrl-S replaces another program's edit "only while the screen is asking whether to".
   - *What it did:* In 10 runs of 10, the file became `@a*`. The question was never written to the terminal, and nothing said afterward that an edit had been lost. A single Ctrl-S does ask.
   - *At a typist's speed:* Open the Keep with `--budget 10000000`, let the exploring end, and change the draft. Have another program add a comment to the file. Press Ctrl-S 0.3 s later, and again 0.15 s after that. The comment was lost, and again nothing was asked.
2. **`--check` takes minutes on a large map with many traps, where the screen's check takes a second.** SPEC.md speaks of small levels, so this matters only for maps of the size that README.md also allows for.
   - *Input:* One room of 600 by 600 tiles, with 3,600 pits and no keys, doors or switches:

         python3 -c 'print("@" + "." * 599 + "*"); [print({8: "........v.", 9: "........#."}.get(y % 10, "." * 10) * 60) for y in range(1, 600)]' > pits.txt
         tmp/main pits.txt --check

   - *Right answer:* The report, within seconds. On the screen, `c` lists the traps in 0.8 s, and a plain Python script found routes into all 3,600 in 2.7 s. The report is only 224 KB.
   - *What it did:* It took 140 s. The report was right, and every route replayed. A room of 890 by 890 with 3,000 pits took 293 s, against 1.2 s on the screen. One of 200 by 200 with 400 pits took under 2 s.

### What was tried
All of it was on the built program, and mostly where the last review didn't look.

- **The whole screen:** 15,000 actions on 300 random levels, at budgets of 3 to 200,000, with some 470 edits along the way. The map and its marks, the keys held, the steps, both distances, the blame, rewinds, and the routes from `d`, `x` and Enter agreed with a plain model written for this review.
- **The editor:** 9,000 random keys and pastes, with wide and combining characters, tabs, CR LF and byte-order marks. All 150 saved files were as expected. Also two copies of the program editing one file, and a file that was deleted, or became a folder, before a save.
- **Scripts:** odd options and file names, pipes, a full or closed output, UTF-16, Latin-1, CR line ends, comments that look like a map, and one level twice in a file. None gave exit code 0 wrongly.
- **Time and memory:** five checks of the Keep in one sitting stayed at 315 MB, and keys were answered within 0.04 s during a check. Edits were noticed in time while a key was held down. A walk of 2,000 steps was checked and retraced.

### For the owner to decide
These were seen too. The last review's five still stand.

1. **`+` has no practical limit, and gives no warning.** Ten presses on the Keep make the budget 204,800,000. The program was stopped at 4 GB, after 29 s, with a ninth of that explored.
2. **A large budget stalls the screen.** On the Keep at ten million, keys waited for up to 1.8 s.
3. **A further edit doesn't withdraw the question if the file is unreadable both before and after it.** Delete the file during a draft, and press Ctrl-S. While it's asking, write a new level there with a Latin-1 comment. The next Ctrl-S replaces that level, with no new question.
4. **`--check` refuses a pipe,** with exit code 1, so a script can't check a level straight from `git show`. It also accepts `--budget`, and ignores it.
5. **Backspace does nothing on a terminal that sends it as Ctrl-H,** on a walk or in the editor.
