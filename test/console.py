#!/usr/bin/env python3
"""Drives the built server over real sockets: the longest race, many coaches, a kill and a stop."""
import os
import socket
import subprocess
import time
from concurrent.futures import ThreadPoolExecutor

PORT = int(os.environ["PORT"])
TEAM = ["ann 380 28", "bo 400 24", "cy 430 22", "di 370 20"]
NAMES = [rider.split()[0] for rider in TEAM]


def start_server():
    command = [os.environ["PROGRAM"], "--port", str(PORT), "--data", "data"]
    server = subprocess.Popen(command, stdout=subprocess.PIPE)
    assert server.stdout.readline().startswith(b"listening on")
    return server


class Coach:
    def __init__(self):
        self.stream = socket.create_connection(("127.0.0.1", PORT), timeout=120).makefile("rw")
        self.slowest = 0

    def ask(self, request):
        """Returns the reply's lines, by their first word. The request has to be accepted."""
        began = time.monotonic()
        self.stream.write(request + "\n")
        self.stream.flush()
        reply = self.read_reply(request)
        self.slowest = max(self.slowest, time.monotonic() - began)
        return reply

    def refusal(self, request):
        self.stream.write(request + "\n")
        self.stream.flush()
        return self.stream.readline()

    def read_reply(self, request):
        reply = {}
        while (line := self.stream.readline()) != "OK\n":
            assert line and not line.startswith("ERR"), f"{request}: {line}"
            word, rest = line.rstrip("\n").split(" ", 1)
            reply.setdefault(word, []).append(rest)
        return reply

    def draft(self, race, track, pace):
        self.ask(f"NEW {race} {track}")
        for rider in TEAM:
            self.ask(f"RIDER {race} {rider}")
        self.ask(f"PACE {race} {pace}")


def laps_in(turns):
    return sum(float(turn.split(":")[1]) for turn in turns.split() if turn != "out")


def ride_the_longest_race():
    coach = Coach()
    coach.draft("long", "20000 40", "100")
    coach.ask("CLONE long limited")
    coach.ask("PACE limited 43 60")
    for name in NAMES:
        coach.ask(f"LIMIT limited {name} 0.5 8")
    assert not {"runs-out", "breaks-limit"} & coach.ask("FASTEST limited 1").keys()
    coach.ask("DELETE limited")
    for verb in ["SUGGEST", "ADOPT", "EASE", "ADOPT", "APPROVE", "START", "CHART"]:
        coach.ask(f"{verb} long")
    for lap in range(1, 40):
        if lap == 20:
            coach.ask("DROP long di")
        # Ann never leaves the front, whatever is planned, so every lap is a surprise.
        reply = coach.ask(f"LAP long {lap} 31.5 ann:1")
        assert laps_in(reply["turns"][0]) == 40 - lap
    assert coach.ask("LAP long 40 31.5")["finish"][0].startswith("21:00.000 with 3 riders")
    print(f"the longest race's slowest reply took {coach.slowest:.2f} s")


def take_back_the_longest_race():
    coach = Coach()
    coach.draft("back", "20000 40", "45")
    for verb in ["APPROVE", "START"]:
        coach.ask(f"{verb} back")
    before = {}
    for lap in range(1, 41):
        before[lap] = coach.ask("SHOW back"), coach.ask("CHART back")
        coach.ask(f"LAP back {lap} 38 ann:1")
    for lap in range(40, 0, -1):
        coach.ask(f"UNDO back {lap}")
        assert (coach.ask("SHOW back"), coach.ask("CHART back")) == before[lap]
    coach.ask("DELETE back")


def answer_in_time(turn_limit):
    """A hopeless pace rules out the fewest plans. The best of three allows for a busy machine."""
    limits = {"SUGGEST timed": 2, "ADOPT timed": 2, "LAP timed 1 21": 0.5, "DROP timed di": 0.5}
    quickest = {request: float("inf") for request in limits}
    coach = Coach()
    for _ in range(3):
        coach.draft("timed", "4000 16", "43 50")
        for request in ["APPROVE timed", "START timed", "PACE timed 100"]:
            coach.ask(request)
        for name in NAMES:
            coach.ask(f"LIMIT timed {name} {turn_limit}")
        for request in limits:
            began = time.monotonic()
            assert "runs-out" in coach.ask(request)
            quickest[request] = min(quickest[request], time.monotonic() - began)
        coach.ask("DELETE timed")
    assert all(quickest[request] < limits[request] for request in limits), quickest


def find_the_fastest_in_time(turn_limit):
    coach = Coach()
    coach.draft("fast", "4000 16", "43 100")
    for name in NAMES:
        coach.ask(f"LIMIT fast {name} {turn_limit}")
    assert "runs-out" not in coach.ask("FASTEST fast")
    assert coach.slowest < 5, coach.slowest
    coach.ask("DELETE fast")


def give_up_on_a_race_that_keeps_changing():
    coach, other = Coach(), Coach()
    coach.draft("busy", "6000 24", "43 55")
    turns = other.ask("PACE busy 43 54.99")["turns"]
    with ThreadPoolExecutor(1) as pool:
        refusal = pool.submit(coach.refusal, "FASTEST busy")
        for hundredths in range(5500, 5800):
            time.sleep(0.1)
            other.ask(f"PACE busy 43 {hundredths / 100}")
            if refusal.done():
                break
        assert refusal.done(), "FASTEST had no answer after 30 s of new paces"
    assert refusal.result().startswith("ERR busy "), refusal.result()
    assert coach.ask("SHOW busy")["turns"] == turns
    assert "runs-out" not in coach.ask("FASTEST busy")
    coach.ask("DELETE busy")


def plan_a_final(number):
    coach = Coach()
    coach.draft(f"final-{number}", "4000 16", "43 60.5")
    turns = coach.ask(f"ADOPT final-{number}")["turns"][0]
    assert coach.ask(f"APPROVE final-{number}")["status"] == ["approved"]
    return turns


def paste_several_requests():
    """The first is confirmed while the searches behind it are still running."""
    coach = Coach()
    coach.draft("slow", "20000 40", "43 58")
    requests = ["NEW first"] + ["SUGGEST slow"] * 5 + ["DELETE first"]
    coach.ask("\n".join(requests))
    assert "first" in Coach().ask("LIST")["race"], "a reply waited for the requests after it"
    for request in requests[1:]:
        coach.read_reply(request)
    coach.ask("DELETE slow")


def post_from_a_web_page():
    with socket.create_connection(("127.0.0.1", PORT), timeout=120) as page:
        try:
            page.sendall(b"POST / HTTP/1.1\r\nHost: a\r\n\r\nDELETE long\n")
            while page.recv(4096):
                pass
        except ConnectionError:
            pass


server = start_server()
try:
    ride_the_longest_race()
    take_back_the_longest_race()
    for turn_limit in ["none", "0.5 4"]:
        answer_in_time(turn_limit)
        find_the_fastest_in_time(turn_limit)
    give_up_on_a_race_that_keeps_changing()
    paste_several_requests()
    with ThreadPoolExecutor(40) as pool:
        assert len(set(pool.map(plan_a_final, range(40)))) == 1

    before = Coach().ask("SHOW long")
    post_from_a_web_page()
    server.kill()
    server.wait()
    server = start_server()
    idle = Coach()
    assert idle.ask("SHOW long") == before
    assert len(idle.ask("LIST")["race"]) == 41
    assert idle.ask("UNDO long 40")["status"][0].endswith("riding lap 40")

    server.terminate()
    assert server.wait(timeout=30) == 0
finally:
    server.kill()
