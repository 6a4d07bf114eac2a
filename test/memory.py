#!/usr/bin/env python3
"""Runs the built server with too little memory for what its writers ask.

The arguments are the number of reports, and a number of megabytes that's too few for CHOICES.
"""
import socket
import sys
import time
from concurrent.futures import ThreadPoolExecutor

from server import PORT, TOKEN, ask, running, send

REPORTS, MEGABYTES = map(int, sys.argv[1:]) if len(sys.argv) > 1 else (50_000, 150)
SCENES = 10_000
CHOICES = [f"wybor_{i}".ljust(100, "x") for i in range(5)]
OUT_OF_MEMORY = b"ERR out_of_memory\n"


def name(scene):
    return f"scena_{scene % SCENES}_".ljust(100, "x")


# The scenes form a ring, and each has five choices that lead to the next.
STORY = "".join(
    f"scene {name(i)}\n" + "".join(f"choice {choice} {name(i + 1)}\n" for choice in CHOICES)
    for i in range(SCENES)
)
QUESTIONS = [
    *(f"{command} krąg ola 1" for command in ["TREE", "ROUTE", "PATH"]),
    *(f"{command} krąg" for command in ["PLAYTHROUGHS", "CHOICES", "UNDONE", "REGRETS", "SCENES"]),
    f"TAKEBACKS krąg {name(0)} {CHOICES[0]}",
    "UNREACHED krąg",
]


def exchange(requests, pause=0):
    """Signs in, and sends the requests at once. Returns their replies, and raises on a reset."""
    received = bytearray()
    with socket.create_connection(("127.0.0.1", PORT), timeout=300) as connection:
        connection.sendall(f"AUTH {TOKEN}\n{requests}\n".encode())
        connection.shutdown(socket.SHUT_WR)
        while piece := connection.recv(1 << 17):
            received += piece
            time.sleep(pause)
    assert received.startswith(b"OK\n"), received[:40]
    return bytes(received[3:])


def fill():
    ask(f"LOAD krąg\n{STORY}END")
    offers = " ".join(CHOICES)
    lines = [
        f"{i + 1} {'choice' if i % 2 else 'scene'} {name(i // 2)} {offers}" for i in range(REPORTS)
    ]
    send("ola", lines, "krąg", per_datagram=12)


def check_loads():
    """Memory runs out while the story is read, or while it's parsed. Each LOAD has its own reply."""
    for megabytes in 24, 32, 48, 64:
        with running(megabytes):
            replies = exchange(f"LOAD pusta\nEND\nLOAD krąg\n{STORY}END")
            assert replies == b"ERR no_scenes line=1\n" + OUT_OF_MEMORY, replies
            assert ask("STORIES") == []


def check_crowd(answers):
    """Writers ask everything twice and read slowly, so memory also runs out while they're reading."""
    def check(question):
        reply = exchange(question, pause=0.01)
        assert reply in (answers[question], OUT_OF_MEMORY), (question, reply[-40:])

    with ThreadPoolExecutor(len(QUESTIONS)) as writers:
        list(writers.map(check, 2 * QUESTIONS))


def main():
    check_loads()
    with running():
        fill()
        answers = {question: exchange(question) for question in QUESTIONS}
        assert all(answer.startswith(b"OK ") for answer in answers.values())

    with running(MEGABYTES):
        assert exchange("CHOICES krąg") == OUT_OF_MEMORY
        assert ask("STORIES") == [f"krąg scenes={SCENES} reports={REPORTS}"]

    for times in 1, 1.5, 2, 4:
        with running(int(times * MEGABYTES)):
            check_crowd(answers)


main()
