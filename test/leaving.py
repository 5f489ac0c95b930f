#!/usr/bin/env python3
"""Has a worker leave the line by closing only its sending side, which a simulated connection can't do,
and then stops the server while another still waits."""
import socket
import sys

sys.dont_write_bytecode = True
from support.harness import Client, start_server, stop_server

FIRST_BATCH = "OK batch number=1 seed=10451216379200822465 scenarios=2"
NAMES = ["ann", "bo", "cy", "di"]

server = start_server(NAMES)
ann, bo, cy, di = map(Client, NAMES)
ann.expect("OPEN w seed=1 scenarios=2 precision=1% ahead=1 patience=600", "OK")
ann.expect("NEXT w", FIRST_BATCH)

# The reply to STATUS is only sent as NEXT joins the line, so they join it in this order.
for waiter in bo, cy, di:
    waiter.expect("STATUS w\nNEXT w", "OK running counted=0 finished=0 flagged=0")

bo.socket.shutdown(socket.SHUT_WR)
assert bo.lines.read() == "", "bo's connection has to be closed with no reply"
ann.close()
assert cy.receive() == FIRST_BATCH

stop_server(server)
assert (reply := di.receive()) == "OK none", reply
