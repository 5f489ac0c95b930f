#!/usr/bin/env python3
"""Draws crowds of every shape for one study. Whether they vote, wait, hang or leave, ann's study has
to go on as usual. The arguments, for slow/, are how many crowds, and each one's connections."""
import random
import shutil
import sys
import time

sys.dont_write_bytecode = True
from support.harness import Client, fields, start_server, stop_server
from support.load import A, bystander, converse, dissent, next_batch

CROWDS, CONNECTIONS = map(int, sys.argv[1:] or [5, 2_000])
VOTES = 25 * CONNECTIONS


def report(numbers):
    for number in numbers:
        assert (yield f"DONE x {number} {A}") == "OK recorded"


def vote(numbers, index):
    for number in numbers:
        yield from dissent("x", number, index)


def ask_and_vote(turns, index):
    for _ in turns:
        yield from dissent("x", (yield from next_batch("x")), index)


def try_crowd(names, draw):
    def in_some_order(items):
        return draw.choice([items, items[::-1], draw.sample(items, len(items))])

    confirm, patience = draw.choice([1, 1, 3]), draw.choice([1, 600])
    ahead = min(confirm * VOTES // names, 10_000)
    settings = f"confirm={confirm} ahead={ahead} max={ahead} min=1 patience={patience}"
    server = start_server(["ann", "hung", "late"] + [f"w{index}" for index in range(names)])
    Client("ann").expect(f"OPEN x seed=1 scenarios=2 precision=0.0001% {settings}", "OK")
    hung = [Client("hung") for _ in range(draw.choice([0, 1, ahead // 10]))]
    late = [Client("late") for _ in range(draw.choice([1, CONNECTIONS // 2]))]
    crowd = {Client(f"w{index % names}"): index % names for index in range(CONNECTIONS)}

    with bystander(f"{names} names, {len(hung)} hung and {len(late)} late, with {settings},"):
        # The crowd does all but the batches that hang.
        held = {fields(worker.ask("NEXT x"))["number"] for worker in hung}
        free = [number for number in range(1, ahead + 1) if number not in held]
        unchecked = (number for number in free if number % confirm)
        checked = [number for number in free if number % confirm == 0]
        ballots = [iter(in_some_order(checked)) for _ in range(names)]
        converse({worker: report(unchecked) for worker in crowd})
        converse({worker: vote(ballots[index], index) for worker, index in crowd.items()})

        # It then waits, and hangs on any copy that it gets, while a late name votes from behind it.
        for worker in crowd:
            worker.send("NEXT x")
        time.sleep(1)
        turns = iter(checked[:CONNECTIONS])
        converse({worker: ask_and_vote(turns, names) for worker in late})

        for worker in in_some_order(list(crowd) + hung + late):
            worker.close()
        Client("ann").ask("STATUS x")
    stop_server(server)
    shutil.rmtree("data")


for seed in range(CROWDS):
    try_crowd([20, 1, 300, 2, 50][seed % 5], random.Random(seed))
