#!/usr/bin/env python3
"""Runs the built server over real sockets, with the largest story and a long playthrough.

The number of reports is the first argument. slow/largest.sh passes the most that a story may have.
"""
import socket
import sys
import threading
import time

from server import KEY, PORT, TOKEN, ask, running, saved_count, send, timed

REPORTS = int(sys.argv[1]) if len(sys.argv) > 1 else 50_000
IS_FULL_SIZE = REPORTS == 1_000_000
SCENES = 10_000

# The story epos gets that many reports, from three testers.
LOSSY = REPORTS // 20  # Bartek's build loses every other report.
LAST = 64  # Celina's sends one datagram.
STEADY = REPORTS - LOSSY - LAST  # Ania's loses none.


def name(scene):
    return f"scena_{scene % SCENES}_".ljust(98, "x") + "ż"


def fill_epos():
    """Loads the largest story, and sends all but the last datagram of its reports.

    The scenes form a ring. Each also leads back to four earlier ones, so filling a gap explores
    the whole story behind the tester, which is the slowest case.
    """
    story = "".join(
        f"scene {name(i)}\nnext {name(i + 1)}\nchoice wróć {name(max(i - 1, 0))}\n"
        + "".join(f"next {name(max(i - back, 0))}\n" for back in range(2, 5))
        for i in range(SCENES)
    )
    timed(f"LOAD epos\n{story}END")

    began = time.monotonic()
    send("ania", [f"{i + 1} scene {name(i)} wróć" for i in range(STEADY)], "epos")
    send("bartek", [f"{i + 1} scene {name(i)}" for i in range(0, 2 * LOSSY, 2)], "epos")
    print(f"{STEADY + LOSSY} reports in {time.monotonic() - began:.2f} s")


def check_playthroughs():
    assert len(timed("TREE epos ania 1")) == STEADY
    route = timed("ROUTE epos bartek 1")
    laps = (2 * LOSSY - 2) // SCENES  # The links back are a way around the ring's last scene.
    assert len(route) == 3 * LOSSY - 2 - laps
    assert route[1:3] == ["- lost 1", f"- inferred {name(1)}"]

    # A path is one line, which is about 100 MB for the longest playthrough.
    assert len(timed("ROUTE epos ania 1")) == STEADY
    assert timed("PATH epos ania 1") == [" > ".join(name(i) for i in range(STEADY))]
    stops = [name(0)]
    for i in range(1, 2 * LOSSY - 1, 2):
        inferred = [f"{name(i)} (inferred)"] if (i + 1) % SCENES else []
        stops += ["?", *inferred, name(i + 1)]
    assert timed("PATH epos bartek 1") == [" > ".join(stops)]


def check_counts():
    assert len(timed("PLAYTHROUGHS epos")) == 2
    assert len(timed("CHOICES epos")) == SCENES
    assert timed("UNDONE epos") == []
    assert timed("REGRETS epos") == []
    assert timed(f"TAKEBACKS epos {name(0)} wróć") == []
    assert timed("UNREACHED epos") == []


def check_last_datagram():
    """Reports are still collected while a long answer is worked out, until the story is full."""
    reader = threading.Thread(target=timed, args=["SCENES epos"])
    reader.start()
    began = time.monotonic()
    send("celina", [f"{i + 1} save {name(0)}" for i in range(LAST)], "epos")
    print(f"a datagram was saved meanwhile in {time.monotonic() - began:.2f} s")
    reader.join()

    if IS_FULL_SIZE:
        with socket.socket(socket.AF_INET, socket.SOCK_DGRAM) as build:
            build.sendto(f"{KEY} epos darek 1\n1 save {name(0)}".encode(), ("127.0.0.1", PORT))
        time.sleep(2)
        assert "reports story_full count=1 latest=epos/darek/1/1" in ask("STATUS")
    assert len(ask("PLAYTHROUGHS epos")) == 3


def refused_count(_story):
    lines = [line for line in ask("STATUS") if line.startswith("reports unknown_scene ")]
    return sum(int(line.split()[2].removeprefix("count=")) for line in lines)


def check_departures(lossy_tester):
    """A story remembers 1,000,000 reports that left it, even if it's full of other reports.

    A full story takes no new playthrough. So this needs a tester who has reported only the odd
    numbers in epos, and it sends departures into their first two gaps.
    """
    playthroughs = ask("PLAYTHROUGHS epos")
    route = ask(f"ROUTE epos {lossy_tester} 1")
    assert route[1:3] == ["- lost 1", f"- inferred {name(1)}"]
    assert route[4:6] == ["- lost 1", f"- inferred {name(3)}"]

    began = time.monotonic()
    send("edek", [f"{i + 1} scene tunel" for i in range(REPORTS - 1)], "epos", count=refused_count)
    print(f"{REPORTS - 1} reports left the story in {time.monotonic() - began:.2f} s")

    # At the full size, there's room to remember only the first of these.
    send(lossy_tester, ["2 scene tunel", "4 scene tunel"], "epos", count=refused_count)
    route = timed(f"ROUTE epos {lossy_tester} 1")
    assert route[1:3] == ["- lost 1", "- jump"]
    assert route[4:6] == ["- lost 1", f"- inferred {name(3)}" if IS_FULL_SIZE else "- jump"]
    assert timed("PLAYTHROUGHS epos") == playthroughs


def check_many_reloads():
    """A tester reloads before every choice, and then starts over and changes only the last one.

    So each undone choice's way has all the earlier ones, and each of them has to be compared.
    """
    story = "".join(
        f"scene {name(i)}\nchoice a {name(i + 1)}\nchoice b {name(i + 1)}\n" for i in range(SCENES)
    )
    ask(f"LOAD pętla\n{story}END")

    turns = (REPORTS - 2) // 8
    lines = [f"1 scene {name(0)}", f"2 save {name(0)}"]
    for last_choice in "a b", "b a":
        save = "2 0"
        for i in range(turns):
            n = len(lines) + 1
            lines += [
                f"{n} reload {name(i)} {save}",
                f"{n + 1} choice {name(i)} {last_choice if i == turns - 1 else 'a b'}",
                f"{n + 2} scene {name(i + 1)}",
                f"{n + 3} save {name(i + 1)}",
            ]
            save = f"{n + 3} {n}"
    send("ewa", lines[:2], "pętla")
    send("ewa", lines[2:], "pętla")  # Each datagram begins with a reload.

    last = name(turns - 1)
    repeats = (turns - 1) // SCENES
    assert len(timed("SCENES pętla")) == SCENES
    assert timed("PATH pętla ewa 1") == [" > ".join(name(i) for i in range(turns + 1))]
    assert timed("REGRETS pętla") == [
        f"{last} a taken=1 changed=1 repeated={min(repeats, 1)} swept=0 open=0 unclear=0 "
        "regret=100% instead=b:1"
    ]
    takebacks = timed(f"TAKEBACKS pętla {last} a")
    assert [line.split()[3] for line in takebacks] == ["repeated"] * repeats + ["changed"]
    assert takebacks[-1] == f"ewa 1 {4 * turns} changed {8 * turns} b"


def check_story_limits():
    """A story may have 200,000 lines and 16 MiB, not counting line ends, and no more."""
    most_lines = "scene a\n" + "#\n" * 199_999
    most_bytes = "scene a".ljust(512) + "\n" + ("#" * 512 + "\n") * 32_767
    for story in most_lines, most_bytes:
        assert ask(f"LOAD granica\n{story}END") == []
        with socket.create_connection(("127.0.0.1", PORT), timeout=60) as connection:
            connection.sendall(f"AUTH {TOKEN}\nLOAD granica\n{story}#\n".encode())
            assert connection.makefile().read() == "OK\nERR too_long\n"


def main():
    with running(ends_by_kill=True):
        fill_epos()
        check_playthroughs()
        check_counts()
        check_last_datagram()
        scenes = ask("SCENES epos")
        assert scenes[1] == f"{name(1)} reported=1 inferred=1"

    began = time.monotonic()
    with running():
        print(f"restarted in {time.monotonic() - began:.2f} s")
        assert saved_count("epos") == REPORTS and ask("SCENES epos") == scenes
        check_departures(lossy_tester="bartek")
        check_many_reloads()
        check_story_limits()


main()
