#!/usr/bin/env python3
"""Floods the server with each request that may read many batches, for studies in each stage. A flood
comes on many connections or down one, and for one study or several. None may hold up ann. The
argument, for slow/, is how many requests are in a flood."""
import itertools
import sys

sys.dont_write_bytecode = True
from support.harness import Client, start_server, stop_server
from support.load import ask_at_once, bystander, fill

[REQUESTS] = map(int, sys.argv[1:] or [1_000])
AHEAD = 10_000
RUNNING = [f"running{index}" for index in range(10)]

server = start_server(["ann", "tester"])
owner = Client()
for study in RUNNING:
    owner.expect(f"OPEN {study} seed=1 scenarios=2 precision=0.0001% ahead={AHEAD}", "OK")
fill(RUNNING, AHEAD)

# This one ends at its first batch, with a full window of results past that.
owner.expect(f"OPEN ended seed=1 scenarios=2 precision=100% min=1 ahead={AHEAD}", "OK")
fill(["ended"], AHEAD)


def ask_down_one_connection(requests):
    owner.send("\n".join(requests))
    return [owner.receive() for _ in requests]


for command, studies, ask in [
    *itertools.product(["PRECISION"], [RUNNING[:1], RUNNING], [ask_at_once, ask_down_one_connection]),
    *itertools.product(["SUMS"], [RUNNING, ["ended"]], [ask_at_once, ask_down_one_connection]),
]:
    requests = [f"{command} {studies[at % len(studies)]}" for at in range(REQUESTS)]
    if command == "PRECISION":
        requests = [f"{request} 0.{1 + at % 997:04}%" for at, request in enumerate(requests)]
    with bystander(f"{ask.__name__} of {command} for {len(studies)} like {studies[0]}"):
        replies = ask(requests)
    assert set(replies) == {owner.ask(requests[0])} and replies[0].startswith("OK")
stop_server(server)
