#!/usr/bin/env python3
"""Changes the precision of a long study with the largest sums, which is one batch short of its last.
The argument, for slow/, is how many batches it may have."""
import bisect
import sys
import time
from fractions import Fraction

sys.dont_write_bytecode = True
from support.harness import Client, fields, kill_and_restart, start_server, stop_server
from support.load import fill

[BATCHES] = map(int, sys.argv[1:] or [12_000])
SCENARIOS, TOTAL, SQUARES, Z = 10**9, 10**18, 10**32, Fraction("1.959964")


def stopping_point(millionths):
    """Every batch is the same, so each one makes the run more precise."""

    def is_precise(batches):
        n, mean = batches * SCENARIOS, Fraction(TOTAL, SCENARIOS)
        variance = (batches * SQUARES - n * mean**2) / (n - 1)
        return Z**2 * variance / n <= (Fraction(millionths, 10**6) * mean) ** 2

    return bisect.bisect_left(range(BATCHES + 1), True, lo=30, key=is_precise)


def change_precision(millionths):
    request, began = f"PRECISION large {millionths / 10_000:.4f}%", time.monotonic()
    owner.expect(request, "OK")
    print(f"{request} took {time.monotonic() - began:.2f} s")


server = start_server()
owner, worker = Client(), Client()
owner.expect(f"OPEN large seed=1 scenarios={SCENARIOS} precision=0.0001% max={BATCHES} ahead=500", "OK")
fill(["large"], BATCHES - 1, sums=f"{TOTAL} {SQUARES}", at_once=500)

# The tightest precision that ends the study has the most batches to add up again.
enough = next(millionths for millionths in range(1, 10**6) if stopping_point(millionths) < BATCHES)
for millionths in enough - 1, enough - 2:
    change_precision(millionths)
    owner.expect("STATUS large", f"OK running counted={BATCHES - 1} finished={BATCHES - 1} flagged=0")

assert fields(worker.ask("NEXT large"))["number"] == BATCHES
change_precision(enough)
assert worker.receive() == f"CANCEL large {BATCHES}"

server = kill_and_restart(server)
owner, stop = Client(), stopping_point(enough)
owner.expect("STATUS large", f"OK precise counted={stop} finished={BATCHES - 1} flagged=0")
assert fields(owner.ask("ESTIMATE large"))["total"] == stop * TOTAL
owner.expect(f"DONE large {BATCHES} {TOTAL} {SQUARES}", "OK recorded")
stop_server(server)
