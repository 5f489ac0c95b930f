#!/usr/bin/env python3
"""Tries confirm=1 at the widest window. One name's connections vote on all of it and wait, and then
a crowd of other names confirm the study. The arguments, for slow/, are how many batches and workers."""
import selectors
import sys
import time

sys.dont_write_bytecode = True
from support.harness import Client, fields, kill_and_restart, start_server, stop_server

BATCHES, WORKERS = map(int, sys.argv[1:] or [12_000, 500])
AHEAD, TOTAL, SQUARES = 10_000, 10**18, 10**32
OTHERS = [f"w{index}" for index in range(WORKERS // 2)]

server = start_server(["tester"] + OTHERS)
owner, workers = Client(), selectors.DefaultSelector()
plan = f"seed=1 scenarios=1000000000 precision=0.0001% max={BATCHES} ahead={AHEAD} patience=86400"
owner.expect(f"OPEN large {plan} confirm=1", "OK")


def add_workers(names):
    for name, worker in [(name, Client(name)) for name in names]:
        workers.register(worker.socket, selectors.EVENT_READ, (name, worker))
        worker.send("NEXT large")


add_workers(["tester"] * len(OTHERS))
began, issued, votes = time.monotonic(), set(), 0
while workers.get_map():
    ready = workers.select(60)
    assert ready, "the workers are stuck"
    for key, _ in ready:
        name, worker = key.data
        reply = worker.receive()
        if reply.startswith("OK batch"):
            number = fields(reply)["number"]
            assert (name, number) not in issued, f"{name} got batch {number} twice"
            issued.add((name, number))
            worker.send(f"DONE large {number} {TOTAL} {SQUARES}")
        elif reply == "OK ended":
            workers.unregister(worker.socket)
        else:
            assert reply in ("OK pending", "OK recorded", "OK none"), reply
            worker.send("NEXT large")
            votes += reply != "OK none"
            if reply != "OK none" and votes == AHEAD:
                owner.expect("STATUS large", f"OK running counted=0 finished=0 flagged=0 pending={AHEAD}")
                add_workers(OTHERS)
print(f"{BATCHES} batches on {WORKERS} workers took {time.monotonic() - began:.1f} s")
assert votes == 2 * BATCHES

server = kill_and_restart(server)
owner = Client()
assert fields(owner.ask("ESTIMATE large"))["total"] == BATCHES * TOTAL

began = time.monotonic()
standings = [fields(owner.receive()) for _ in range(int(owner.ask("WORKERS large").split()[1]))]
assert sum(standing["agreed"] for standing in standings) == votes
print(f"WORKERS took {time.monotonic() - began:.2f} s")
stop_server(server)
