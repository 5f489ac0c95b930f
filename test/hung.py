#!/usr/bin/env python3
"""Thousands of workers hang on batches that others have since finished. As many more then wait for
the study's last batch, and leave. That mustn't hold up ann."""
import sys
import time

sys.dont_write_bytecode = True
from support.harness import Client, fields, start_server, stop_server
from support.load import bystander, fill

WORKERS, STUDY = 4_500, "x" * 64

server = start_server(["ann", "tester"])
owner = Client()
owner.expect(f"OPEN {STUDY} seed=1 scenarios=2 precision=0.0001% ahead=10000 max={WORKERS + 1} patience=1", "OK")
hung, waiting = [Client() for _ in range(WORKERS)], [Client() for _ in range(WORKERS)]
for number, worker in enumerate(hung, 1):
    assert fields(worker.ask(f"NEXT {STUDY}"))["number"] == number
fill([STUDY], WORKERS)
time.sleep(1)

with bystander(f"{WORKERS} waiting behind as many hung"):
    for worker in waiting:
        worker.send(f"NEXT {STUDY}")
    time.sleep(2)
    for worker in waiting + hung:
        worker.close()
    owner.expect(f"STATUS {STUDY}", f"OK running counted={WORKERS} finished={WORKERS} flagged=0")
stop_server(server)
