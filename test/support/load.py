"""Puts a study under load from many connections, and checks that another doesn't notice."""
import contextlib
import selectors
import threading
import time
from concurrent.futures import ThreadPoolExecutor

from .harness import Client, fields

PROMPT, NEXT_WAIT = 2, 30  # in seconds
A = "200 20200"


@contextlib.contextmanager
def bystander(during):
    """Meanwhile ann works on study g and opens new connections. Each reply has to be prompt."""
    is_over, waits = threading.Event(), []

    def timed(call, argument):
        began = time.monotonic()
        result = call(argument)
        waits.append(time.monotonic() - began)
        return result

    def work():
        while not waits or not is_over.wait(0.01):
            number = fields(timed(ann.ask, "NEXT g"))["number"]
            assert timed(ann.ask, f"DONE g {number} {A}") == "OK recorded"
            assert fields(timed(ann.ask, "STATUS g"))["counted"] == number
            timed(Client, "ann").close()

    ann, began = Client("ann"), time.monotonic()
    ann.expect("OPEN g seed=1 scenarios=2 precision=0.0001%", "OK")
    with ThreadPoolExecutor() as pool:
        working = pool.submit(work)
        try:
            yield
        finally:
            is_over.set()
        working.result()
    summary = f"{during} took {time.monotonic() - began:.1f} s, and ann waited up to {max(waits):.2f} s"
    assert max(waits) <= PROMPT, summary
    print(summary, flush=True)


class Switchboard:
    """Runs many connections at once. Each has a talk, which is a generator that yields requests, and is
    sent their replies. A talk may add others as it runs."""

    def __init__(self):
        self.selector = selectors.DefaultSelector()

    def add(self, client, talk):
        self.selector.register(client.socket, selectors.EVENT_READ, (client, talk))
        self._advance(client, talk, None)

    def run(self):
        while self.selector.get_map():
            ready = self.selector.select(60)
            assert ready, "the server is stuck"
            for key, _ in ready:
                client, talk = key.data
                self._advance(client, talk, client.receive())

    def _advance(self, client, talk, reply):
        try:
            client.send(talk.send(reply))
        except StopIteration:
            self.selector.unregister(client.socket)


def converse(talks):
    """Runs each client's talk to its end."""
    switchboard = Switchboard()
    for client, talk in talks.items():
        switchboard.add(client, talk)
    switchboard.run()


def work_until_ended(study, run_batch):
    """A worker's whole talk. `run_batch` gives the talk for each number that it's issued."""
    while (reply := (yield f"NEXT {study}")) != "OK ended":
        if reply != "OK none":
            assert reply.startswith("OK batch"), reply
            yield from run_batch(fields(reply)["number"])


def next_batch(study):
    """Asks NEXT within a talk, and returns the batch's number, or None for a punctual `OK none`."""
    began = time.monotonic()
    reply = yield f"NEXT {study}"
    waited = time.monotonic() - began
    assert waited <= NEXT_WAIT + PROMPT, f"{reply} came after {waited:.1f} s"
    return None if reply == "OK none" else fields(reply)["number"]


def dissent(study, number, index):
    """Votes within a talk, for sums that no name with another index agrees with."""
    reply = yield f"DONE {study} {number} 200 {20200 + 2 * index}"
    assert reply in ("OK pending", "OK flagged"), reply


def ask_in_rounds(clients, requests):
    """Gives each client one request at a time, so that they share syncs of the disk."""
    requests, replies = iter(requests), []
    while asked := list(zip(clients, requests)):
        for client, request in asked:
            client.send(request)
        replies += [client.receive() for client, _ in asked]
    return replies


def ask_at_once(requests):
    return ask_in_rounds([Client() for _ in requests], requests)


def fill(studies, last, name="tester", sums=A, at_once=250):
    """Reports the same sums for batches 1 to `last` of each study."""
    reports = (f"DONE {study} {number} {sums}" for study in studies for number in range(1, last + 1))
    assert set(ask_in_rounds([Client(name) for _ in range(at_once)], reports)) == {"OK recorded"}
