#!/usr/bin/env python3
"""TOKEN=... worker.py HOST PORT STUDY

A sample worker, which runs batches until the study ends. Put your own model in `scenario_loss`.
"""
import os
import random
import select
import socket
import sys
import time


def scenario_loss(rng):
    """A year's claims in cents. A year with more claims takes longer to work out."""
    claims = int(rng.expovariate(1 / 20))
    return sum(int(rng.lognormvariate(11, 1.2)) for _ in range(claims))


def run_batch(seed, scenarios, is_canceled=lambda: False):
    """Returns the total and the sum of squares, or None if the batch was canceled."""
    rng = random.Random(seed)
    total = squares = 0
    for _ in range(scenarios):
        if is_canceled():
            return None
        loss = scenario_loss(rng)
        total += loss
        squares += loss * loss
    return total, squares


def work(connection, study):
    # Reads aren't buffered, so that `select` sees a CANCEL that came right behind a reply.
    lines = connection.makefile("rb", buffering=0)

    def ask(request):
        connection.sendall(f"{request}\n".encode())
        while (reply := lines.readline().decode()).startswith("CANCEL"):
            pass
        if not reply.endswith("\n") or reply.strip() in ("ERR down", "ERR full", "ERR later"):
            raise ConnectionError(reply.strip() or "the connection was closed")
        if not reply.startswith("OK"):
            sys.exit(f"{request.split()[0]}: {reply.strip()}")
        return reply.split()[1:]

    def is_canceled():
        return bool(select.select([connection], [], [], 0)[0])

    ask(f"AUTH {os.environ['TOKEN']}")
    while (offer := ask(f"NEXT {study}")) != ["ended"]:
        if offer == ["none"]:
            continue
        batch = dict(field.split("=") for field in offer[1:])
        sums = run_batch(int(batch["seed"]), int(batch["scenarios"]), is_canceled)
        if sums:
            ask(f"DONE {study} {batch['number']} {sums[0]} {sums[1]}")


def main():
    if len(sys.argv) != 4 or "TOKEN" not in os.environ:
        sys.exit(__doc__)
    host, port, study = sys.argv[1:]
    while True:
        try:
            with socket.create_connection((host, int(port))) as connection:
                return work(connection, study)
        except OSError as error:
            print(f"{error}; trying again in a second", file=sys.stderr)
            time.sleep(1)


if __name__ == "__main__":
    main()
