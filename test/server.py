"""Starts the built server, and talks to it as writers and builds do."""
import os
import socket
import subprocess
import time
from contextlib import contextmanager

PORT = int(os.environ["PORT"])
TOKEN, KEY = "a-writer-token-for-tests", "a-build-key-for-tests"


@contextmanager
def running(megabytes=None, ends_by_kill=False):
    """Runs the server, and then expects it to shut down cleanly, unless it's to be killed."""
    settings = {"STET_MEMORY": f"{megabytes}M"} if megabytes else {}
    address = f"127.0.0.1:{PORT}"
    server = subprocess.Popen(
        [os.environ["PROGRAM"], "--writers", address, "--builds", address],
        env={**os.environ, "WRITER_TOKENS": f"ola:{TOKEN}", "BUILD_KEY": KEY, **settings},
        stdout=subprocess.PIPE,
    )
    try:
        assert server.stdout.readline().startswith(b"writers connect to")
        yield
        if not ends_by_kill:
            server.terminate()
            assert server.wait(30) == 0
    finally:
        server.kill()
        server.wait()


def ask(request):
    """Returns the lines of a reply that has to be OK."""
    with socket.create_connection(("127.0.0.1", PORT), timeout=300) as connection:
        connection.sendall(f"AUTH {TOKEN}\n{request}\n".encode())
        replies = connection.makefile(encoding="utf-8")
        assert replies.readline() == "OK\n"
        head = replies.readline().split()
        assert head[:1] == ["OK"], (request[:40], head)
        return [replies.readline().rstrip("\n") for _ in range(int(head[1]) if head[1:] else 0)]


def timed(request):
    began = time.monotonic()
    lines = ask(request)
    print(f"{request.splitlines()[0]}: {len(lines)} lines in {time.monotonic() - began:.2f} s")
    return lines


def saved_count(story):
    [line] = [line for line in ask("STORIES") if line.startswith(f"{story} ")]
    return int(line.split("reports=")[1])


def send(tester, lines, story, per_datagram=64, count=saved_count):
    """Sends reports in full datagrams, pausing so that the system's buffer drops none."""
    expected = count(story)
    with socket.socket(socket.AF_INET, socket.SOCK_DGRAM) as build:
        for first in range(0, len(lines), 10 * per_datagram):
            burst = lines[first:first + 10 * per_datagram]
            for at in range(0, len(burst), per_datagram):
                text = f"{KEY} {story} {tester} 1\n" + "\n".join(burst[at:at + per_datagram])
                build.sendto(text.encode(), ("127.0.0.1", PORT))
            expected += len(burst)
            deadline = time.monotonic() + 60
            while count(story) < expected:
                assert time.monotonic() < deadline, ask("STATUS")
                time.sleep(0.002)
