#!/usr/bin/env python3
"""Sends a long study many changes of precision at once, and then as many SUMS, while ann works on
another. The arguments, for slow/, are how many batches and changes."""
import sys

sys.dont_write_bytecode = True
from support.harness import Client, fields, start_server, stop_server
from support.load import ask_at_once, bystander, fill

BATCHES, CHANGES = map(int, sys.argv[1:] or [50_000, 400])

server = start_server(["ann", "tester"])
owner = Client()
owner.expect("OPEN long seed=1 scenarios=2 precision=0.0001% ahead=500", "OK")
fill(["long"], BATCHES)

with bystander(f"{CHANGES} changes to {BATCHES} batches"):
    replies = ask_at_once([f"PRECISION long 0.{3 + step:04}%" for step in range(CHANGES)])
    assert set(replies) == {"OK"}
    owner.expect("STATUS long", f"OK running counted={BATCHES} finished={BATCHES} flagged=0")
    assert {fields(reply)["batches"] for reply in ask_at_once(["SUMS long"] * CHANGES)} == {BATCHES}
stop_server(server)
