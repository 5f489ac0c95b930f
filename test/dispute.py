#!/usr/bin/env python3
"""Has every name vote on a study's whole window, with no two agreeing, while ann works on another.
The arguments, for slow/, are how many names, their connections each, `ahead`, how many seconds they
then wait in NEXT, and whether they get their batches by NEXT or just send DONE."""
import sys
import time

sys.dont_write_bytecode = True
from support.harness import Client, fields, start_server, stop_server
from support.load import bystander, converse, dissent, next_batch

*SIZES, ROUTE = sys.argv[1:] or [20, 200, 4_000, 1, "NEXT"]
NAMES, CONNECTIONS, AHEAD, SECONDS = map(int, SIZES)

server = start_server(["ann"] + [f"w{index}" for index in range(NAMES + 1)])
owner = Client("ann")
owner.expect(f"OPEN x seed=1 scenarios=2 precision=1% confirm=1 ahead={AHEAD}", "OK")
workers = {Client(f"w{index}"): index for index in range(NAMES) for _ in range(CONNECTIONS)}
ballots = [iter(range(1, AHEAD + 1)) for _ in range(NAMES)]


def vote(index):
    for number in ballots[index]:
        if ROUTE == "NEXT":
            while not (number := (yield from next_batch("x"))):
                pass
        yield from dissent("x", number, index)


def wait(until):
    while time.monotonic() < until:
        assert (yield from next_batch("x")) is None


with bystander(f"{NAMES * AHEAD} votes by {ROUTE} on {len(workers)} connections"):
    converse({worker: vote(index) for worker, index in workers.items()})
owner.expect("STATUS x", f"OK running counted=0 finished=0 flagged={AHEAD} pending={AHEAD}")
owner.expect("WORKERS x", f"OK {NAMES}")
assert [fields(owner.receive())["pending"] for _ in range(NAMES)] == [AHEAD] * NAMES

with bystander("waiting"):
    until = time.monotonic() + SECONDS
    converse({worker: wait(until) for worker in workers})
    assert fields(Client(f"w{NAMES}").ask("NEXT x"))["number"] == 1
stop_server(server)
