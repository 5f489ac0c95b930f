#!/usr/bin/env python3
"""Opens a data folder that was written before plans had `confirm`. In it, study h has no results,
and study done has ended with a flag."""
import sys
import zipfile
from pathlib import Path

sys.dont_write_bytecode = True
from support.harness import Client, start_server, stop_server

zipfile.ZipFile(Path(__file__).resolve().parent / "support/before-confirm.zip").extractall()
server = start_server(["ann", "bo"])
ann, bo = Client("ann"), Client("bo")

plan = "seed=1 scenarios=2 precision=20% min=2"
ann.expect("STATUS h", "OK running counted=0 finished=0 flagged=0")
ann.expect(f"OPEN h {plan} confirm=1", "ERR exists")
ann.expect(f"OPEN h {plan} confirm=0", "OK")
ann.expect(f"OPEN h {plan} confirm=1000001", "ERR bad")
ann.expect("DONE h 1 200 20200", "OK recorded")
bo.expect("DONE h 1 180 16400", "OK flagged")
bo.expect("DONE h 3 200 20200", "OK recorded")
ann.expect("STATUS h", "OK running counted=1 finished=2 flagged=1")
for study in "h", "done":
    ann.expect(f"WORKERS {study}", "OK 1")
    assert ann.receive() == "ann agreed=0 outvoted=0 pending=0 alone=1"

ann.expect("FLAGS done", "OK 1")
assert ann.receive() == "1 ann 200 20200 ann 200 100"

ann.expect("PRECISION done 1%", "ERR ended")
ann.expect("PRECISION h 1%", "OK")
ann.expect("DONE h 2 200 20200", "OK recorded")
ann.expect("STATUS h", "OK running counted=3 finished=3 flagged=1")
ann.expect("PRECISION h 12%", "OK")
ann.expect("STATUS h", "OK precise counted=2 finished=3 flagged=1")
ann.expect("SUMS h", "OK mean=100.000000 margin=8.765226 batches=3 scenarios=6 total=600 squares=60600")
ann.expect("SUMS done", "OK mean=100.000000 margin=19.599640 batches=1 scenarios=2 total=200 squares=20200")
stop_server(server)
