#!/usr/bin/env python3
"""Tries confirm=1 at the widest window. One name's connections vote on all of it and wait, and then
a crowd of other names confirm the study. The arguments, for slow/, are how many batches and workers."""
import sys
import time
from functools import partial

sys.dont_write_bytecode = True
from support.harness import Client, fields, kill_and_restart, start_server, stop_server
from support.load import Switchboard, work_until_ended

BATCHES, WORKERS = map(int, sys.argv[1:] or [12_000, 500])
AHEAD, TOTAL, SQUARES = 10_000, 10**18, 10**32
OTHERS = [f"w{index}" for index in range(WORKERS // 2)]

server = start_server(["tester"] + OTHERS)
owner, workers = Client(), Switchboard()
plan = f"seed=1 scenarios=1000000000 precision=0.0001% max={BATCHES} ahead={AHEAD} patience=86400"
owner.expect(f"OPEN large {plan} confirm=1", "OK")
issued, votes = set(), set()


def add_workers(names):
    for name, worker in [(name, Client(name)) for name in names]:
        workers.add(worker, work_until_ended("large", partial(vote, name)))


def vote(name, number):
    assert (name, number) not in issued, f"{name} got batch {number} twice"
    issued.add((name, number))
    reply = yield f"DONE large {number} {TOTAL} {SQUARES}"
    assert reply in ("OK pending", "OK recorded"), reply
    votes.add((name, number))

    # The others come once the window is full.
    if len(votes) == AHEAD:
        owner.expect("STATUS large", f"OK running counted=0 finished=0 flagged=0 pending={AHEAD}")
        add_workers(OTHERS)


add_workers(["tester"] * len(OTHERS))
began = time.monotonic()
workers.run()
print(f"{BATCHES} batches on {WORKERS} workers took {time.monotonic() - began:.1f} s")
assert len(votes) == 2 * BATCHES

server = kill_and_restart(server)
owner = Client()
assert fields(owner.ask("ESTIMATE large"))["total"] == BATCHES * TOTAL

began = time.monotonic()
standings = [fields(owner.receive()) for _ in range(int(owner.ask("WORKERS large").split()[1]))]
assert sum(standing["agreed"] for standing in standings) == len(votes)
print(f"WORKERS took {time.monotonic() - began:.2f} s")
stop_server(server)
