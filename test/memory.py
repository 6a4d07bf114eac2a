#!/usr/bin/env python3
"""Runs the built server with too little memory for what its writers ask.

The number of reports is the first argument, and the server's memory is the second.
"""
import socket
import sys

from server import PORT, TOKEN, ask, send, start_server

REPORTS, MEMORY = (int(sys.argv[1]), sys.argv[2]) if len(sys.argv) > 1 else (50_000, "150M")
SCENES = 10_000
CHOICES = [f"wybor_{i}".ljust(100, "x") for i in range(5)]
OUT_OF_MEMORY = b"ERR out_of_memory\n"


def name(scene):
    return f"scena_{scene % SCENES}_".ljust(100, "x")


# The scenes form a ring, and each has five choices that lead to the next.
STORY = "".join(
    f"scene {name(i)}\n" + "".join(f"choice {choice} {name(i + 1)}\n" for choice in CHOICES)
    for i in range(SCENES)
)


def exchange(requests):
    """Signs in, and sends the requests at once. Returns the rest, and whether it was cut off."""
    received, is_reset = bytearray(), False
    with socket.create_connection(("127.0.0.1", PORT), timeout=300) as connection:
        try:
            connection.sendall(f"AUTH {TOKEN}\n{requests}\n".encode())
            connection.shutdown(socket.SHUT_WR)
            while piece := connection.recv(1 << 16):
                received += piece
        except ConnectionError:
            is_reset = True
    assert received.startswith(b"OK\n"), received[:40]
    return bytes(received[3:]), is_reset


def fill():
    ask(f"LOAD krąg\n{STORY}END")
    offers = " ".join(CHOICES)
    lines = [
        f"{i + 1} {'choice' if i % 2 else 'scene'} {name(i // 2)} {offers}" for i in range(REPORTS)
    ]
    send("ola", lines, "krąg", per_datagram=12)


def stop(server):
    server.terminate()
    assert server.wait(30) == 0


def main():
    server = start_server()
    try:
        fill()
        stop(server)

        server = start_server(STET_MEMORY=MEMORY)
        assert exchange("CHOICES krąg") == (OUT_OF_MEMORY, False)
        assert ask("STORIES") == [f"krąg scenes={SCENES} reports={REPORTS}"]
        stop(server)
    finally:
        server.kill()


main()
