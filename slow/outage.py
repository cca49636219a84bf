#!/usr/bin/env python3
"""outage.py PROGRAM PORT

Cuts a feeder's link to the built server, in real time: for 8 s, 25 s, 55 s and for good. Each has a
server of its own, on two ports from PORT on. It takes 80 s, so the gate doesn't run it.

The belt a, on p, leads onto the exit b, on q. The belt c, on r, has nothing to do with them.
"""
import concurrent.futures
import json
import pathlib
import socket
import subprocess
import sys
import tempfile
import time

PROGRAM, PORT = sys.argv[1], int(sys.argv[2])
STEP_MM = 100  # The belts run at 1 m/s, so this is also the time between reports, in ms.
BAGS, BAG_MM, PITCH_MM, REPORTS, CUT_AT = 12, 700, 2000, 800, 9.0


def plan(name, controller, positions):
    beams = [dict(name=f"{name}-{i + 1}", at_mm=at, reader=at == 1000) for i, at in enumerate(positions)]
    return dict(name=name, controller=controller, length_mm=8000, um_per_count=1000, beams=beams)


PLANS = {
    "p": plan("a", "p", [1000, 6000]) | {"onto": {"belt": "b"}},
    "q": plan("b", "q", [1500, 5000]),
    "r": plan("c", "r", [1000, 6000]),
}


def report(controller, number, start_ms):
    belt, travel = PLANS[controller], number * STEP_MM
    rows = [f"report {controller} 1 {number} {start_ms + travel}", f"belt {belt['name']} {travel}"]
    for beam in belt["beams"] if controller != "r" else []:
        from_reader = beam["at_mm"] - 1000 + (8000 if controller == "q" else 0)
        bag, past = divmod(travel - STEP_MM - from_reader, PITCH_MM)
        if 0 <= bag < BAGS and past == 0:
            rows += [f"blocked {beam['name']}"] + [f"tag {beam['name']} t{bag}"] * beam["reader"]
        if 0 <= bag < BAGS and past == BAG_MM:
            rows.append(f"clear {beam['name']}")
    return "\n".join(rows).encode()


def play(port, outage):
    """Returns each controller's worst and last lag, in seconds."""
    acked, worst, lag = (dict.fromkeys(PLANS, 0) for _ in range(3))
    began, start_ms = time.monotonic(), int(time.time() * 1000)
    with socket.socket(socket.AF_INET, socket.SOCK_DGRAM) as link:
        link.setblocking(False)
        sent = dict(acked)
        for made in range(1, REPORTS + 1):
            time.sleep(max(began + made / 10 - time.monotonic(), 0))
            try:
                while True:
                    _, name, _, number = link.recv(200).decode().split()
                    acked[name] = max(acked[name], int(number))
            except BlockingIOError:
                pass
            for name in PLANS:
                lag[name] = (made - 1 - acked[name]) / 10
                worst[name] = max(worst[name], lag[name])
                first = acked[name] if made % 10 == 0 else sent[name]
                sent[name] = min(made, acked[name] + 256)
                if name == "p" and CUT_AT <= made / 10 < CUT_AT + outage:
                    continue
                for number in range(first + 1, sent[name] + 1):
                    link.sendto(report(name, number, start_ms), ("127.0.0.1", port))
                    time.sleep(0.0001)
    return worst, lag


def ask(port, question):
    with socket.create_connection(("127.0.0.1", port)) as staff:
        staff.sendall(f"{question}\n".encode())
        replies = staff.makefile()
        return [replies.readline().strip() for _ in range(int(replies.readline().split()[1]))]


def check(index, outage):
    port = PORT + 2 * index
    with tempfile.TemporaryDirectory() as folder:
        pathlib.Path(folder, "layout.json").write_text(json.dumps({"belts": list(PLANS.values())}))
        ports = ["--controllers", f"127.0.0.1:{port}", "--staff", f"127.0.0.1:{port + 1}"]
        command = [pathlib.Path(PROGRAM).resolve(), "--layout", "layout.json", *ports]
        server = subprocess.Popen(command, stdout=subprocess.PIPE, cwd=folder)
        try:
            assert server.stdout.readline(), "the server didn't start"
            worst, lag = play(port, outage)
            print(f"down for {outage} s: worst lags {worst}, last lags {lag}")
            assert worst["r"] < 3.5 and worst["q"] < 61 and lag["q"] < 1 and lag["r"] < 1
            if outage < 60:
                assert ask(port + 1, "counts") == [
                    "entered=12 in_transit=0 delivered=12 lost=0"
                    " uncertain_in_transit=0 uncertain_delivered=0"
                ]
                assert ask(port + 1, "incidents") == ask(port + 1, "jams") == []
        finally:
            server.kill()
            server.wait()


with concurrent.futures.ThreadPoolExecutor(4) as pool:
    list(pool.map(check, range(4), [8, 25, 55, 1000]))
