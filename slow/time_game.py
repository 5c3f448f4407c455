#!/usr/bin/env python3
# Times $PROGRAM on a large game, and checks what it extracts. It runs in an empty folder. If
# $BASELINE names another build, that's timed too, and the two have to write the same bytes.
import filecmp
import os
import subprocess
import sys
import time

ROUNDS = 3


def measure(program, arguments, output):
    """Returns the seconds and the megabytes that one run took."""
    with open(output, "wb") as file:
        os.sync()
        start = time.monotonic()
        _, status, usage = os.wait4(subprocess.Popen([program, *arguments], stdout=file).pid, 0)
    assert status == 0
    return time.monotonic() - start, usage.ru_maxrss / 1024


# Another process makes the game, since a child's peak memory starts from its parent's.
maker = os.path.join(os.path.dirname(__file__), "made_up_game.py")
subprocess.run([sys.executable, maker, "game"], check=True)

builds = [build for build in ["PROGRAM", "BASELINE"] if build in os.environ]
commands = ["pack game {cart}", "list {cart}", "shares {cart}", "extract {cart} {copy}"]

# The second `rom` replaces what the first one made.
for command in commands + ["rom {cart} {copy}.rom --bank-size 0x4000"] * 2:
    for build in builds:
        runs = []
        for number in range(ROUNDS):
            arguments = command.format(cart=f"{build}.cart", copy=f"{build}.{number}").split()
            runs.append(measure(os.environ[build], arguments, f"{build}.out"))
        seconds, megabytes = sorted(runs)[ROUNDS // 2]
        print(f"{arguments[0]:8} {build:8} {seconds:6.3f} s {megabytes:4.0f} MB", flush=True)

    for kind in ["cart", "out"]:
        assert filecmp.cmp(f"{builds[0]}.{kind}", f"{builds[-1]}.{kind}", shallow=False)

subprocess.run(["diff", "-r", "game", "PROGRAM.0"], check=True)
