"""Puts one study under load, and checks that another doesn't notice."""
import contextlib
import selectors
import threading
import time
from concurrent.futures import ThreadPoolExecutor

from .harness import Client, fields

PROMPT, NEXT_WAIT = 2, 30  # in seconds
A = "200 20200"


@contextlib.contextmanager
def bystander(during):
    """Meanwhile ann works on study g and opens new connections. Each reply has to be prompt."""
    is_over, waits = threading.Event(), []

    def timed(call, argument):
        began = time.monotonic()
        result = call(argument)
        waits.append(time.monotonic() - began)
        return result

    def work():
        while not waits or not is_over.wait(0.01):
            number = fields(timed(ann.ask, "NEXT g"))["number"]
            assert timed(ann.ask, f"DONE g {number} {A}") == "OK recorded"
            assert fields(timed(ann.ask, "STATUS g"))["counted"] == number
            timed(Client, "ann").close()

    ann, began = Client("ann"), time.monotonic()
    ann.expect("OPEN g seed=1 scenarios=2 precision=0.0001%", "OK")
    with ThreadPoolExecutor() as pool:
        working = pool.submit(work)
        try:
            yield
        finally:
            is_over.set()
        working.result()
    summary = f"{during} took {time.monotonic() - began:.1f} s, and ann waited up to {max(waits):.2f} s"
    assert max(waits) <= PROMPT, summary
    print(summary, flush=True)


def converse(talks):
    """Runs many connections at once. Each has a generator that yields requests, and is sent replies."""
    selector = selectors.DefaultSelector()

    def advance(client, reply):
        try:
            client.send(talks[client].send(reply))
        except StopIteration:
            selector.unregister(client.socket)

    for client in talks:
        selector.register(client.socket, selectors.EVENT_READ, client)
        advance(client, None)
    while selector.get_map():
        ready = selector.select(60)
        assert ready, "the server is stuck"
        for key, _ in ready:
            advance(key.data, key.data.receive())


def next_batch(study):
    """Asks NEXT within a talk, and returns the batch's number, or None for a punctual `OK none`."""
    began = time.monotonic()
    reply = yield f"NEXT {study}"
    waited = time.monotonic() - began
    assert waited <= NEXT_WAIT + PROMPT, f"{reply} came after {waited:.1f} s"
    return None if reply == "OK none" else fields(reply)["number"]


def dissent(study, number, index):
    """Votes within a talk, for sums that no name with another index agrees with."""
    reply = yield f"DONE {study} {number} 200 {20200 + 2 * index}"
    assert reply in ("OK pending", "OK flagged"), reply


def fill(studies, last, name="tester"):
    """Reports A for the first batches of each study, 250 at a time."""
    batches = [(study, number) for study in studies for number in range(1, last + 1)]
    workers = [Client(name) for _ in range(250)]
    for at in range(0, len(batches), len(workers)):
        turn = list(zip(workers, batches[at : at + len(workers)]))
        for worker, (study, number) in turn:
            worker.send(f"DONE {study} {number} {A}")
        assert {worker.receive() for worker, _ in turn} == {"OK recorded"}


def ask_at_once(requests):
    clients = [Client() for _ in requests]
    for client, request in zip(clients, requests):
        client.send(request)
    return [client.receive() for client in clients]
