#!/usr/bin/env python3
"""Ends the built program in each way that it can end with a draft open, and looks for the draft."""
import fcntl
import os
import select
import shlex
import signal
import subprocess
import tempfile
import termios
import time
from pathlib import Path

PROGRAM = os.environ["PROGRAM"]
LEVEL, DRAFT = b"; caf\xc3\xa9\r\n@.*\r\n", b"; caf\xc3\xa9\r\n@a*\r\n"


class Sitting:
    """The program on a terminal of its own, with a changed draft open."""

    def __init__(self, level, in_shell=False, owns_terminal=True, ignores_hangup=False):
        def prepare():
            for number in signal.SIGINT, signal.SIGQUIT, signal.SIGHUP:
                signal.signal(number, signal.SIG_DFL)
            if ignores_hangup:
                signal.signal(signal.SIGHUP, signal.SIG_IGN)
            if owns_terminal:
                fcntl.ioctl(0, termios.TIOCSCTTY, 0)

        self.terminal, far_end = os.openpty()
        self.lifeline, held = os.pipe()  # This closes once the shell and the program have ended.
        self.child = subprocess.Popen(
            ["bash", "--norc", "-i"] if in_shell else [PROGRAM, level],
            stdin=far_end,
            stdout=far_end,
            stderr=far_end,
            env={**os.environ, "HISTFILE": "", "TERM": "xterm"},
            pass_fds=[held],
            start_new_session=True,
            preexec_fn=prepare,
        )
        os.close(far_end)
        os.close(held)
        self.type(shlex.join([PROGRAM, str(level)]) + "\n" if in_shell else "", "ATTAINABLE")
        self.pid = os.tcgetpgrp(self.terminal) if in_shell else self.child.pid
        self.type("e\x1b[Ca\x1b", "throw away")  # The question shows that the keys have arrived.

    def type(self, keys, expected):
        os.write(self.terminal, keys.encode())
        output = b""
        while expected.encode() not in output:
            assert select.select([self.terminal], [], [], 30)[0], (expected, output)
            output += os.read(self.terminal, 65536)

    def has_ended(self, seconds):
        return bool(select.select([self.lifeline], [], [], seconds)[0])

    def close(self, then=None):
        """Closes the terminal, and keeps sending the signal `then` until the program ends."""
        os.close(self.terminal)
        deadline = time.monotonic() + 30
        while not self.has_ended(0.0001):
            if time.monotonic() > deadline:
                os.kill(self.pid, signal.SIGKILL)
                raise AssertionError("it didn't end")
            if then:
                os.kill(self.pid, then)
        self.child.wait()


def new_level(name="l.txt"):
    """It's outside the working folder."""
    level = Path(tempfile.mkdtemp(dir=SCRATCH.name)) / name
    level.write_bytes(LEVEL)
    return level


def listing(level):
    return {
        path.name: (path.lstat().st_ino, path.is_file() and path.read_bytes())
        for path in level.parent.iterdir()
    }


def expect_kept(level, end, suffix=".draft", **start):
    before = listing(level)
    end(Sitting(level, **start))
    after = listing(level)
    _, kept = after.pop(level.name + suffix, (None, None))
    assert kept == DRAFT and after == before, (end.__name__, start, kept, after)


def close_while_suspended(sitting):
    sitting.type("\x1a", "Stopped")
    sitting.close()


def close_with_more_hangups(sitting):
    sitting.close(then=signal.SIGHUP)


SCRATCH = tempfile.TemporaryDirectory()

# However the terminal goes, the draft is kept.
for _ in range(5):
    expect_kept(new_level(), Sitting.close)
    expect_kept(new_level(), Sitting.close, in_shell=True)
    expect_kept(new_level(), Sitting.close, owns_terminal=False)
    expect_kept(new_level(), Sitting.close, ignores_hangup=True)
    expect_kept(new_level(), close_while_suspended, in_shell=True)
    expect_kept(new_level(), close_with_more_hangups)

# Whatever has taken a name is left alone, and the first free name is used.
level = new_level(os.fsdecode(b"caf\xe9 level.txt"))
for number, take in enumerate(
    [
        lambda name: name.write_bytes(DRAFT),
        lambda name: name.symlink_to(level),
        lambda name: name.symlink_to("../nowhere"),
        Path.mkdir,
        os.mkfifo,
    ]
):
    take(Path(f"{level}.draft{number + 1 if number else ''}"))
Path(f"{level}.draft7").touch()
expect_kept(level, Sitting.close, ".draft6")
expect_kept(level, Sitting.close, ".draft8")

# A draft goes beside the name that she gave, even if that's a link.
link = new_level().with_name("link.txt")
link.symlink_to(new_level())
expect_kept(link, Sitting.close)

# While the terminal is there, the draft is printed, and no file is made.
for ending in "\x03", signal.SIGINT, signal.SIGTERM, signal.SIGQUIT:
    level = new_level()
    sitting = Sitting(level)
    if ending != "\x03":
        os.kill(sitting.pid, ending)
    sitting.type(ending if ending == "\x03" else "", "your draft:\r\n; café\r\n@a*\r\n")
    assert sitting.has_ended(30) and list(listing(level)) == [level.name], ending
    sitting.close()
