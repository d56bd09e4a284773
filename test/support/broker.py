"""Starts the built broker for a script, and talks to it over real sockets."""
import contextlib
import os
import resource
import socket
import subprocess
import tempfile
import time

PORT = int(os.environ["PORT"])


def token_of(seller):
    return f"{seller}-0123456789abcdef"


@contextlib.contextmanager
def running(sellers, max_files=None, **settings):
    def limit_files():
        resource.setrlimit(resource.RLIMIT_NOFILE, (max_files, max_files))

    tokens = ",".join(f"{name}:{token_of(name)}" for name in sellers)
    data = tempfile.mkdtemp(dir=os.getcwd())
    process = subprocess.Popen(
        [os.environ["PROGRAM"], "--listen", f"127.0.0.1:{PORT}", "--data", data],
        env={**os.environ, **settings, "SELLERS": tokens},
        stdout=subprocess.PIPE,
        preexec_fn=limit_files if max_files else None,
    )
    try:
        assert process.stdout.readline().startswith(b"listening"), "the broker didn't start"
        yield process
        process.terminate()
        assert process.wait(20) == 0, "the broker didn't stop cleanly"
    finally:
        process.kill()


@contextlib.contextmanager
def timed(what):
    start = time.monotonic()
    yield
    print(f"{time.monotonic() - start:6.2f} s  {what}", flush=True)


class Client:
    def __init__(self, timeout=240, address="127.0.0.1"):
        self.socket = socket.create_connection(("127.0.0.1", PORT), timeout, (address, 0))
        self.lines = self.socket.makefile()

    def close(self):
        self.lines.close()
        self.socket.close()

    def read(self):
        return self.lines.readline().rstrip("\n")

    def write(self, line):
        self.socket.sendall(f"{line}\n".encode())

    def ask(self, line):
        """Sends a line that may be rejected, and returns the reply."""
        self.write(line)
        return self.read()

    def send(self, *lines):
        """Sends lines that all have to be accepted, and returns the last reply."""
        self.socket.sendall("".join(line + "\n" for line in lines).encode())
        for line in lines:
            reply = self.read()
            assert reply.startswith("OK"), f"{line[:80]}: {reply}"
        return reply


def seller(name):
    client = Client()
    client.send(f"SELLER {token_of(name)}")
    return client


def ids_in(notice):
    return [word.split(":")[1] for word in notice.split()[6:]]


def hold_line(notice, contact, whole_items=False):
    """Returns the line that holds the offer in this notice."""
    _, name, total, *_ = words = notice.split()
    garments = words[6:] if whole_items else ids_in(notice)
    return f"HOLD {name} {total.removeprefix('total=')} {contact} {' '.join(garments)}"
