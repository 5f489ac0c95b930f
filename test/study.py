#!/usr/bin/env python3
"""Runs a study with the sample workers, a worker that hangs, and a server that's killed partway.
The estimate has to be the one that a single worker gets by running the batches in order. With
confirm=1, that holds even if one worker is wrong."""
import math
import os
import sys
import time
from fractions import Fraction
from pathlib import Path

sys.dont_write_bytecode = True
DEMO = Path(__file__).resolve().parent.parent / "demo"
sys.path.append(str(DEMO))
from support.harness import PORT, TOKEN, Client, fields, kill_and_restart, spawn, start_server, stop_server, token_of
from worker import run_batch

SEED, SCENARIOS, MIN_BATCHES, AHEAD = 2027, 100, 30, 20
PRECISION, Z = Fraction("0.02"), Fraction("1.959964")


def splitmix64(state):
    while True:
        bits = state = (state + 0x9E3779B97F4A7C15) % 2**64
        bits = (bits ^ bits >> 30) * 0xBF58476D1CE4E5B9 % 2**64
        bits = (bits ^ bits >> 27) * 0x94D049BB133111EB % 2**64
        yield bits ^ bits >> 31


def run_alone():
    total = squares = 0
    for batches, seed in enumerate(splitmix64(SEED), 1):
        sums = run_batch(seed, SCENARIOS)
        total, squares, n = total + sums[0], squares + sums[1], batches * SCENARIOS
        mean = Fraction(total, n)
        variance = (squares - n * mean**2) / (n - 1)
        if batches >= MIN_BATCHES and Z**2 * variance / n <= (PRECISION * mean) ** 2:
            return dict(batches=batches, scenarios=n, total=total, squares=squares, flagged=0)


def figures(scenarios, total, squares, **_):
    """The mean to the nearest millionth, and the margin rounded up to one."""
    mean = Fraction(total, scenarios)
    variance = (squares - scenarios * mean**2) / (scenarios - 1)
    margin = math.isqrt(math.ceil(Z**2 * variance / scenarios * 10**12) - 1) + 1
    return "mean=%d.%06d margin=%d.%06d" % (divmod(round(mean * 10**6), 10**6) + divmod(margin, 10**6))


server = start_server()
owner, hung = Client(), Client()
owner.expect(f"OPEN motor seed={SEED} scenarios={SCENARIOS} precision=2% ahead={AHEAD} patience=600", "OK")
assert fields(hung.ask("NEXT motor"))["number"] == 1

command = [sys.executable, DEMO / "worker.py", "127.0.0.1", str(PORT), "motor"]
workers = [spawn(command, env={**os.environ, "TOKEN": TOKEN}) for _ in range(3)]
blocked = f"OK running counted=0 finished={AHEAD - 1} flagged=0"
deadline = time.monotonic() + 60
while owner.ask("STATUS motor") != blocked:
    assert time.monotonic() < deadline, "the workers didn't finish the batches behind the hung one"
    time.sleep(0.05)

server = kill_and_restart(server)
estimate = Client().ask("WAIT motor")
alone = run_alone()
assert estimate.startswith(f"OK precise {figures(**alone)} ") and fields(estimate) == alone, estimate
assert [worker.wait(60) for worker in workers] == [0, 0, 0]

# This time the server stays up, so only a copy can get the study past its hung worker.
owner, hung = Client(), Client()
owner.expect(f"OPEN again seed={SEED} scenarios={SCENARIOS} precision=2% ahead=5 patience=1", "OK")
assert fields(hung.ask("NEXT again"))["number"] == 1
workers = [spawn(command[:-1] + ["again"], env={**os.environ, "TOKEN": TOKEN}) for _ in range(2)]
owner.expect("WAIT again", estimate)
assert hung.receive() == "CANCEL again 1"
assert [worker.wait(60) for worker in workers] == [0, 0]
stop_server(server)

# di is 10% too low, and gets to the first batches before anyone else.
server = start_server(["ann", "bo", "cy", "di"])
owner, wrong = Client("ann"), Client("di")
owner.expect(f"OPEN checked seed={SEED} scenarios={SCENARIOS} precision=2% ahead={AHEAD} confirm=1", "OK")
for _ in range(AHEAD):
    batch = fields(wrong.ask("NEXT checked"))
    total, squares = run_batch(batch["seed"], SCENARIOS)
    wrong.expect(f"DONE checked {batch['number']} {total * 9 // 10} {squares * 81 // 100}", "OK pending")

server = kill_and_restart(server, ["ann", "bo", "cy", "di"])
owner = Client("ann")
owner.expect("STATUS checked", f"OK running counted=0 finished=0 flagged=0 pending={AHEAD}")
workers = [spawn(command[:-1] + ["checked"], env={**os.environ, "TOKEN": token_of(name)}) for name in ("ann", "bo", "cy")]
owner.expect("WAIT checked", estimate.replace("flagged=0", f"flagged={AHEAD}"))
assert [worker.wait(60) for worker in workers] == [0, 0, 0]
standings = [owner.receive() for _ in range(int(owner.ask("WORKERS checked").split()[1]))]
assert standings[-1] == f"di agreed=0 outvoted={AHEAD} pending=0 alone=0", standings
stop_server(server)
