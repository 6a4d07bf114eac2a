#!/usr/bin/env python3
"""Runs the built server with too little memory for what its writers ask.

The arguments are the number of reports, and a number of megabytes that's too few for CHOICES.
"""
import socket
import sys
from concurrent.futures import ThreadPoolExecutor
from contextlib import contextmanager

from server import PORT, TOKEN, ask, send, start_server

REPORTS, MEGABYTES = map(int, sys.argv[1:]) if len(sys.argv) > 1 else (50_000, 150)
SCENES = 10_000
CHOICES = [f"wybor_{i}".ljust(100, "x") for i in range(5)]
OUT_OF_MEMORY = b"ERR out_of_memory\n"


def name(scene):
    return f"scena_{scene % SCENES}_".ljust(100, "x")


# The scenes form a ring, and each has five choices that lead to the next.
STORY = "".join(
    f"scene {name(i)}\n" + "".join(f"choice {choice} {name(i + 1)}\n" for choice in CHOICES)
    for i in range(SCENES)
)
QUESTIONS = [
    *(f"{command} krąg ola 1" for command in ["TREE", "ROUTE", "PATH"]),
    *(f"{command} krąg" for command in ["PLAYTHROUGHS", "CHOICES", "UNDONE", "REGRETS", "SCENES"]),
    f"TAKEBACKS krąg {name(0)} {CHOICES[0]}",
    "UNREACHED krąg",
]


def exchange(requests):
    """Signs in, and sends the requests at once. Returns the rest, and whether it was cut off."""
    received, is_reset = bytearray(), False
    with socket.create_connection(("127.0.0.1", PORT), timeout=300) as connection:
        try:
            connection.sendall(f"AUTH {TOKEN}\n{requests}\n".encode())
            connection.shutdown(socket.SHUT_WR)
            while piece := connection.recv(1 << 16):
                received += piece
        except ConnectionError:
            is_reset = True
    assert received.startswith(b"OK\n"), received[:40]
    return bytes(received[3:]), is_reset


def fill():
    ask(f"LOAD krąg\n{STORY}END")
    offers = " ".join(CHOICES)
    lines = [
        f"{i + 1} {'choice' if i % 2 else 'scene'} {name(i // 2)} {offers}" for i in range(REPORTS)
    ]
    send("ola", lines, "krąg", per_datagram=12)


@contextmanager
def running(megabytes=None):
    server = start_server(STET_MEMORY=f"{megabytes}M") if megabytes else start_server()
    try:
        yield
        server.terminate()
        assert server.wait(30) == 0
    finally:
        server.kill()


def check_loads():
    """Memory runs out while the story is read, or while it's parsed. Each LOAD has its own reply."""
    for megabytes in 16, 24, 32, 48:
        with running(megabytes):
            replies = exchange(f"LOAD pusta\nEND\nLOAD krąg\n{STORY}END")
            assert replies == (b"ERR no_scenes line=1\n" + OUT_OF_MEMORY, False), replies
            assert ask("STORIES") == []


def check_crowd(answers):
    """Writers ask everything at once. Only a reset may cut an answer short, once it has begun."""
    with ThreadPoolExecutor(len(QUESTIONS)) as writers:
        for question, (reply, is_reset) in zip(QUESTIONS, writers.map(exchange, QUESTIONS)):
            if is_reset:
                assert reply and answers[question].startswith(reply), (question, reply[-40:])
            else:
                assert reply in (answers[question], OUT_OF_MEMORY), (question, reply[-40:])


def main():
    check_loads()
    with running():
        fill()
        answers = {question: exchange(question)[0] for question in QUESTIONS}
        assert all(answer.startswith(b"OK ") for answer in answers.values())

    with running(MEGABYTES):
        assert exchange("CHOICES krąg") == (OUT_OF_MEMORY, False)
        assert ask("STORIES") == [f"krąg scenes={SCENES} reports={REPORTS}"]

    for times in 1, 2, 4:
        with running(times * MEGABYTES):
            check_crowd(answers)


main()
