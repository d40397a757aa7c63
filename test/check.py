#!/usr/bin/env python3
"""Checks large levels with the built program, against the clock, and replays their routes."""
import os
import subprocess
import tempfile
from pathlib import Path

LEVELS = Path(__file__).resolve().parent.parent / "levels"
MOVES = {
    "↑": ("up", "^", -1, 0),
    "↓": ("down", "v", 1, 0),
    "←": ("left", "<", 0, -1),
    "→": ("right", ">", 0, 1),
}
KNOWN_TILES = set("@*.# ^v<>abAB12()[]")
FLIPS = {"1": str.maketrans("()", ")("), "2": str.maketrans("[]", "][")}


def trap_at_end(text, arrows):
    """Replays a route such as "→×3 ↓" on the level's text, and names its last step as a trap.

    It knows only keys a and b with their doors, and switches 1 and 2 with their gates. It would
    take any others for floor, so `expect_traps` refuses a level that has them.
    """
    rows = text.split("\n")
    row = next(number for number, line in enumerate(rows) if "@" in line)
    column = rows[row].index("@")
    pocket, visited = [], {(row, column, text)}
    for word in arrows.split():
        arrow, _, times = word.partition("×")
        name, drop, down, right = MOVES[arrow]
        for _ in range(int(times or 1)):
            behind = rows[row][column]
            row, column = row + down, column + right
            assert row >= 0 and column >= 0, f"a move off the map in {arrows}"
            symbol = rows[row][column]
            assert behind != "*" and symbol not in "# )]", f"a blocked move in {arrows}"
            assert all(tile == drop for tile in (behind, symbol) if tile in "^v<>"), arrows
            if symbol in FLIPS:
                rows = [line.translate(FLIPS[symbol]) for line in rows]
            if symbol in "abAB":
                if symbol.islower():
                    pocket.append(symbol)
                else:
                    pocket.remove(symbol.lower())
                rows[row] = rows[row][:column] + "." + rows[row][column + 1 :]
            if symbol in "12abAB":
                text = "\n".join(rows)
            assert (row, column, text) not in visited, f"a position repeats in {arrows}"
            visited.add((row, column, text))
    return f"Trap: line {row + 1}, column {column + 1}, {name}"


def expect_traps(level, traps, seconds=30):
    command = [os.environ["PROGRAM"], level, "--check"]
    run = subprocess.run(command, capture_output=True, encoding="utf-8", timeout=seconds)
    assert run.returncode == 3 and run.stderr == "", run

    first, *findings, last = run.stdout.splitlines()
    assert (first, last) == ("Exit: attainable", "Complete."), run.stdout
    listed = [line.rsplit(": ", 1) for line in findings]
    assert [trap for trap, _ in listed] == traps, run.stdout
    text = level.read_text()
    tiles = {tile for line in text.splitlines() if not line.startswith(";") for tile in line}
    assert tiles <= KNOWN_TILES, f"trap_at_end doesn't know {tiles - KNOWN_TILES}"
    for trap, arrows in listed:
        assert trap_at_end(text, arrows) == trap, arrows


def expect_pits(rows):
    """A pit is a drop onto a wall. The pits are this level's only traps."""
    pits = [
        f"Trap: line {row + 1}, column {column + 1}, down"
        for row, line in enumerate(rows[:-1])
        for column, symbol in enumerate(line)
        if symbol == "v" and rows[row + 1][column] == "#"
    ]
    assert len(pits) == 3600
    with tempfile.TemporaryDirectory() as folder:
        level = Path(folder) / "pits.txt"
        level.write_text("\n".join(rows) + "\n")
        expect_traps(level, pits, seconds=10)


def room(*pattern):
    """600 by 600 tiles, with these rows at the foot of each square of 10 by 10."""
    return [row * 60 for row in ["." * 10] * (10 - len(pattern)) + list(pattern)] * 60


expect_traps(
    LEVELS / "treasury.txt", ["Trap: line 9, column 12, down", "Trap: line 9, column 20, down"]
)
expect_traps(
    LEVELS / "keep.txt",
    [
        "Trap: line 7, column 29, down",
        "Trap: line 7, column 37, down",
        "Trap: line 13, column 9, right",
        "Trap: line 15, column 13, up",
        "Trap: line 15, column 29, down",
    ],
)

PITTED = room("........v.", "........#.")
expect_pits(["@" + "." * 599 + "*"] + PITTED[1:])

# No large room may be searched again for each trap, wherever it lies on the way to them.
# Here every route crosses an empty room, takes a key and opens a door first.
expect_pits(["@" + "." * 599] + ["." * 600] * 299 + ["#a#", "#A#"] + PITTED + ["*"])

# Here the findings go back and forth between two rooms.
HALVED = [row[:300] + "#" + row[300:] for row in PITTED]
expect_pits(["@" + "." * 299 + ">" + "." * 300 + "*"] + HALVED[1:])

# Here each pit has an alcove of its own, so no two routes end in the same region.
expect_pits(["@"] + room(".......#v#", ".......#.*", ".......#v#", "........#."))
