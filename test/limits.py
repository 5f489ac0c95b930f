#!/usr/bin/env python3
"""Tries the built server with a crowd of workers, the widest window, the largest sums, more than a
page of flags and the most studies. The arguments, for slow/, are how many batches and workers."""
import sys
import time

sys.dont_write_bytecode = True
from support.harness import Client, fields, kill_and_restart, start_server, stop_server
from support.load import ask_in_rounds, converse, work_until_ended

BATCHES, WORKERS = map(int, sys.argv[1:] or [12_000, 500])
AHEAD, TOTAL, SQUARES = 10_000, 10**18, 10**32

server = start_server()
owner, straggler = Client(), Client()
plan = f"seed={2**64 - 1} scenarios=1000000000 precision=0.0001% max={BATCHES} ahead={AHEAD}"
owner.expect(f"OPEN large {plan} patience=86400", "OK")
assert fields(straggler.ask("NEXT large"))["number"] == 1
issued, recorded = {1}, set()


def run_batch(number):
    assert number not in issued, f"batch {number} was issued twice"
    issued.add(number)
    reply = yield f"DONE large {number} {TOTAL} {SQUARES}"
    assert reply == "OK recorded", reply
    recorded.add(number)

    # The straggler reports once the window is full.
    if len(recorded) == AHEAD - 1:
        owner.expect("STATUS large", f"OK running counted=0 finished={AHEAD - 1} flagged=0")
        straggler.expect(f"DONE large 1 {TOTAL} {SQUARES}", "OK recorded")


began = time.monotonic()
converse({Client(): work_until_ended("large", run_batch) for _ in range(WORKERS)})
print(f"{BATCHES} batches on {WORKERS} workers took {time.monotonic() - began:.1f} s")

estimate = owner.ask("ESTIMATE large")
assert estimate.startswith("OK exhausted mean=1000000000.000000 "), estimate
assert fields(estimate)["total"] == BATCHES * TOTAL and fields(estimate)["squares"] == BATCHES * SQUARES
owner.expect("SUMS large", estimate.replace(" exhausted", "").replace(" flagged=0", ""))

server = kill_and_restart(server)
owner = Client()
owner.expect("ESTIMATE large", estimate)

clients = [Client() for _ in range(100)]
assert set(ask_in_rounds(clients, [f"DONE large {number} 0 0" for number in range(1, 1_002)])) == {"OK flagged"}
owner.expect("FLAGS large", "OK 1000")
assert [int(owner.receive().split()[0]) for _ in range(1_000)] == list(range(1, 1_001))
owner.expect("FLAGS large 1000", "OK 1")
assert owner.receive() == f"1001 tester {TOTAL} {SQUARES} tester 0 0"

assert set(ask_in_rounds(clients, [f"OPEN {index:064} {plan}" for index in range(9_999)])) == {"OK"}
owner.expect(f"OPEN one-too-many {plan}", "ERR full")
stop_server(server)
