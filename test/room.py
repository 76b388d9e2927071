"""Starts the built server and talks to it, for the scripts in this folder."""
import contextlib
import os
import resource
import socket
import subprocess

PORT = int(os.environ["PORT"])
TOKEN = "a-token-for-this-test-only"


@contextlib.contextmanager
def serving(folder, file_limit=None):
    """Yields the server's process once it's listening, and kills it afterward."""

    def limit_files():
        if file_limit:
            resource.setrlimit(resource.RLIMIT_NOFILE, (file_limit, file_limit))

    server = subprocess.Popen(
        [os.environ["PROGRAM"], "--listen", f"127.0.0.1:{PORT}", "--data", folder],
        env={**os.environ, "DIRECTOR_TOKEN": TOKEN},
        stdout=subprocess.PIPE,
        preexec_fn=limit_files,
    )
    try:
        assert server.stdout.readline().startswith(b"listening")
        yield server
    finally:
        server.kill()
        server.wait()


class Client:
    """One connection. Each device has an address of its own."""

    def __init__(self, device=1):
        self.socket = socket.create_connection(("127.0.0.1", PORT), 60, (f"127.0.0.{device}", 0))
        self.input = self.socket.makefile()

    def send(self, *requests):
        self.socket.sendall("".join(f"{request}\n" for request in requests).encode())

    def read_line(self):
        return self.input.readline().rstrip("\n")

    def read_listing(self):
        """Returns the first word of its heading, and its lines."""
        heading, count = self.read_line().split(maxsplit=1)
        assert heading in ("OK", "SHEET", "UPDATE"), (heading, count)
        return heading, [self.read_line() for _ in range(int(count))]

    def ask(self, request):
        """Returns a reply of one line."""
        self.send(request)
        return self.read_line()

    def ask_for_listing(self, request):
        self.send(request)
        return self.read_listing()[1]

    def ask_for_token(self, request):
        status, token = self.ask(request).split(maxsplit=1)
        assert status == "OK", token
        return token

    def sign_in(self, name, token):
        assert self.ask(f"LOGIN {token}") == f"OK player {name}"

    def watch(self):
        """Returns the lines of the sheet."""
        assert self.ask("WATCH") == "OK"
        return self.read_listing()[1]


def connect_director(device=1):
    director = Client(device)
    reply = director.ask(f"LOGIN {TOKEN}")
    assert reply == "OK director", reply
    return director
