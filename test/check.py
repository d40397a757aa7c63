#!/usr/bin/env python3
"""Checks the two large sample levels with the built program, which has 30 seconds for each."""
import os
import subprocess
from pathlib import Path

LEVELS = Path(__file__).resolve().parent.parent / "levels"
MOVES = {
    "↑": ("up", "^", -1, 0),
    "↓": ("down", "v", 1, 0),
    "←": ("left", "<", 0, -1),
    "→": ("right", ">", 0, 1),
}
FLIPS = {"1": str.maketrans("()", ")("), "2": str.maketrans("[]", "][")}


def trap_at_end(text, arrows):
    """Replays a route such as "→×3 ↓" on the level's text, and names its last step as a trap."""
    rows = text.splitlines()
    row = next(number for number, line in enumerate(rows) if "@" in line)
    column = rows[row].index("@")
    pocket, visited = [], {(row, column, *rows)}
    for word in arrows.split():
        arrow, _, times = word.partition("×")
        name, drop, down, right = MOVES[arrow]
        for _ in range(int(times or 1)):
            behind = rows[row][column]
            row, column = row + down, column + right
            symbol = rows[row][column]
            assert behind != "*" and symbol not in "# )]", f"a blocked move in {arrows}"
            assert all(tile == drop for tile in (behind, symbol) if tile in "^v<>"), arrows
            if symbol in FLIPS:
                rows = [line.translate(FLIPS[symbol]) for line in rows]
            if symbol in "abAB":
                if symbol.islower():
                    pocket.append(symbol)
                else:
                    pocket.remove(symbol.lower())
                rows[row] = rows[row][:column] + "." + rows[row][column + 1 :]
            assert (row, column, *rows) not in visited, f"a position repeats in {arrows}"
            visited.add((row, column, *rows))
    return f"Trap: line {row + 1}, column {column + 1}, {name}"


def expect_traps(file_name, traps):
    level = LEVELS / file_name
    command = [os.environ["PROGRAM"], level, "--check"]
    run = subprocess.run(command, capture_output=True, encoding="utf-8", timeout=30)
    assert run.returncode == 3 and run.stderr == "", run

    first, *findings, last = run.stdout.splitlines()
    assert (first, last) == ("Exit: attainable", "Complete."), run.stdout
    listed = [line.rsplit(": ", 1) for line in findings]
    assert [trap for trap, _ in listed] == traps, run.stdout
    for trap, arrows in listed:
        assert trap_at_end(level.read_text(), arrows) == trap, arrows


expect_traps("treasury.txt", ["Trap: line 9, column 12, down", "Trap: line 9, column 20, down"])
expect_traps(
    "keep.txt",
    [
        "Trap: line 7, column 29, down",
        "Trap: line 7, column 37, down",
        "Trap: line 13, column 9, right",
        "Trap: line 15, column 13, up",
        "Trap: line 15, column 29, down",
    ],
)
