#!/usr/bin/env python3
"""Tries the built server with a crowd of workers, the widest window, the largest sums, more than a
page of flags and the most studies. The arguments, for slow/, are how many batches and workers."""
import selectors
import sys
import time

sys.dont_write_bytecode = True
from support.harness import Client, fields, kill_and_restart, start_server, stop_server

BATCHES, WORKERS = map(int, sys.argv[1:] or [12_000, 500])
AHEAD, TOTAL, SQUARES = 10_000, 10**18, 10**32

server = start_server()
owner, straggler = Client(), Client()
plan = f"seed={2**64 - 1} scenarios=1000000000 precision=0.0001% max={BATCHES} ahead={AHEAD}"
owner.expect(f"OPEN large {plan} patience=86400", "OK")
assert fields(straggler.ask("NEXT large"))["number"] == 1

# Each worker has one request out at a time. The straggler reports once the window is full.
workers = selectors.DefaultSelector()
for worker in [Client() for _ in range(WORKERS)]:
    workers.register(worker.socket, selectors.EVENT_READ, worker)
    worker.send("NEXT large")

began, issued, recorded = time.monotonic(), {1}, 0
while workers.get_map():
    ready = workers.select(60)
    assert ready, "the workers are stuck"
    for key, _ in ready:
        worker = key.data
        reply = worker.receive()
        if reply.startswith("OK batch"):
            number = fields(reply)["number"]
            assert number not in issued, f"batch {number} was issued twice"
            issued.add(number)
            worker.send(f"DONE large {number} {TOTAL} {SQUARES}")
        elif reply == "OK ended":
            workers.unregister(worker.socket)
        else:
            assert reply in ("OK recorded", "OK none"), reply
            worker.send("NEXT large")
            recorded += reply == "OK recorded"
            if reply == "OK recorded" and recorded == AHEAD - 1:
                owner.expect("STATUS large", f"OK running counted=0 finished={recorded} flagged=0")
                straggler.expect(f"DONE large 1 {TOTAL} {SQUARES}", "OK recorded")
print(f"{BATCHES} batches on {WORKERS} workers took {time.monotonic() - began:.1f} s")

estimate = owner.ask("ESTIMATE large")
assert estimate.startswith("OK exhausted mean=1000000000.000000 "), estimate
assert fields(estimate)["total"] == BATCHES * TOTAL and fields(estimate)["squares"] == BATCHES * SQUARES
owner.expect("SUMS large", estimate.replace(" exhausted", "").replace(" flagged=0", ""))

server = kill_and_restart(server)
owner = Client()
owner.expect("ESTIMATE large", estimate)


def ask_all(requests):
    """Spreads the requests over many connections, so that they share syncs of the disk."""
    clients, replies = [Client() for _ in range(100)], []
    for at in range(0, len(requests), len(clients)):
        turn = list(zip(clients, requests[at:]))
        for client, request in turn:
            client.send(request)
        replies += [client.receive() for client, _ in turn]
    return set(replies)


assert ask_all([f"DONE large {number} 0 0" for number in range(1, 1_002)]) == {"OK flagged"}
owner.expect("FLAGS large", "OK 1000")
assert [int(owner.receive().split()[0]) for _ in range(1_000)] == list(range(1, 1_001))
owner.expect("FLAGS large 1000", "OK 1")
assert owner.receive() == f"1001 tester {TOTAL} {SQUARES} tester 0 0"

assert ask_all([f"OPEN {index:064} {plan}" for index in range(9_999)]) == {"OK"}
owner.expect(f"OPEN one-too-many {plan}", "ERR full")
stop_server(server)
