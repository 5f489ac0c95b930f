"""Starts the built server, and talks to it. The test runner sets PROGRAM and PORT."""
import atexit
import os
import resource
import socket
import subprocess
import time

PORT = int(os.environ["PORT"])

# Some scripts open thousands of connections, and the server inherits this limit too.
_, most_files = resource.getrlimit(resource.RLIMIT_NOFILE)
resource.setrlimit(resource.RLIMIT_NOFILE, (min(most_files, 20_000), most_files))


def token_of(name):
    return f"{name}-token-0123456789"


TOKEN = token_of("tester")


def spawn(command, **options):
    process = subprocess.Popen(command, **options)
    atexit.register(process.kill)
    return process


def launch_server(names, **settings):
    return spawn(
        [os.environ["PROGRAM"], "--listen", f"127.0.0.1:{PORT}", "--data", "data"],
        env={**os.environ, **settings, "TOKENS": ",".join(f"{name}:{token_of(name)}" for name in names)},
        stdout=subprocess.PIPE,
        stderr=open("server.log", "a"),
    )


def start_server(names=("tester",), **settings):
    server = launch_server(names, **settings)
    assert server.stdout.readline().startswith(b"listening on"), open("server.log").read()
    return server


def stop_server(server):
    server.terminate()
    assert server.wait(30) == 0, "the server didn't stop cleanly"


def kill_server(server):
    server.kill()
    server.wait()


def kill_and_restart(server, names=("tester",)):
    kill_server(server)
    began = time.monotonic()
    restarted = start_server(names)
    print(f"a restart took {time.monotonic() - began:.1f} s")
    return restarted


def fields(reply):
    """The whole numbers among a reply's name=value fields."""
    pairs = (word.partition("=") for word in reply.split())
    return {name: int(value) for name, _, value in pairs if value.isdigit()}


class Client:
    def __init__(self, name="tester"):
        self.socket = socket.create_connection(("127.0.0.1", PORT), timeout=120)
        self.lines = self.socket.makefile("r")
        self.expect(f"AUTH {token_of(name)}", f"OK {name}")

    def send(self, request):
        self.socket.sendall(f"{request}\n".encode())

    def receive(self):
        return self.lines.readline().strip()

    def ask(self, request):
        self.send(request)
        return self.receive()

    def expect(self, request, expected):
        reply = self.ask(request)
        assert reply == expected, f"{request} gave {reply!r}, not {expected!r}"

    def close(self):
        self.lines.close()
        self.socket.close()
