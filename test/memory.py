#!/usr/bin/env python3
"""Starts the server with too little memory for its data. The arguments, for slow/, are how many
results there are, and whose. A long name makes fewer take as much room."""
import sys
from pathlib import Path

sys.dont_write_bytecode = True
from support.harness import Client, kill_server, launch_server, start_server, stop_server
from support.load import fill

COUNT, NAME = sys.argv[1:] or ["100000", "w" * 200]
LOG = Path("server.log")


def start_with(megabytes):
    """Returns the server if it's listening, or None if it has exited and asked for more memory."""
    LOG.write_text("")
    server = launch_server([NAME], STET_MEMORY=f"{megabytes}M")
    if server.stdout.readline().startswith(b"listening on"):
        return server
    assert server.wait(30) == 102 and "give it more memory" in LOG.read_text(), LOG.read_text()


server = start_server([NAME], STET_MEMORY="64M")
Client(NAME).expect(f"OPEN m seed=1 scenarios=2 precision=0.0001% max={COUNT} ahead=250", "OK")
fill(["m"], int(COUNT), NAME)
estimate = Client(NAME).ask("ESTIMATE m")
stop_server(server)

# Whatever the limit, a server that listens can be read, even when it's too full for writes. As
# README.md says, the first megabyte in which it starts may be too full for a connection.
least, writes = None, set()
for megabytes in range(16, 48):
    server = start_with(megabytes)
    if least:
        assert server, f"it started with {least}M, but not with {megabytes}M"
        client = Client(NAME)
        client.expect("ESTIMATE m", estimate)
        writes.add(client.ask(f"OPEN s{megabytes} seed=1 scenarios=2 precision=1%"))
    if server:
        least = least or megabytes
        kill_server(server)
assert writes == {"ERR down", "OK"}, writes

assert start_with(16) is None, "it says that it's listening, though its data is over the limit"
server = start_with(32)
Client(NAME).expect("STATUS m", f"OK exhausted counted={COUNT} finished={COUNT} flagged=0")
stop_server(server)
