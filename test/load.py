#!/usr/bin/env python3
"""Runs the largest layout through the built server, over a link that loses and repeats datagrams,
and kills the server halfway. Every bag has to come out once, and certain, and in one of two shifts.

There are 2,000 belts, in 400 lines of five. Neighboring belts have different controllers, and each
of the 100 controllers reports ten times a second. It runs with plain beams, and then with every one
after the first as a checkpoint. The test runner sets PROGRAM and PORT.
"""
import json
import os
import random
import shutil
import socket
import subprocess
import time

PORT = int(os.environ["PORT"])
LINES, BELTS_IN_LINE, CONTROLLERS = 400, 5, 100
BELT_MM, BEAM_MM, BAG_MM, PITCH_MM, BAGS = 4000, 2000, 700, 1500, 8
STEP_MM = 100  # The belts run at 1 m/s, so this is also the time between reports, in ms.
REPORTS = (BAGS * PITCH_MM + BELTS_IN_LINE * BELT_MM) // STEP_MM
IN_FLIGHT = 8


def plan(line, place, has_checkpoints):
    belt = {
        "name": f"b{line}-{place}",
        "controller": f"c{(line * BELTS_IN_LINE + place) % CONTROLLERS}",
        "length_mm": BELT_MM,
        "um_per_count": 1000,
        "beams": [{"name": f"e{line}-{place}", "at_mm": BEAM_MM, "reader": place == 0 or has_checkpoints}],
    }
    if place + 1 < BELTS_IN_LINE:
        belt["onto"] = {"belt": f"b{line}-{place + 1}"}
    return belt


def report(controller, number, has_checkpoints):
    travel = number * STEP_MM
    rows = [f"report c{controller} 1 {number} {travel}"]
    for index in range(controller, LINES * BELTS_IN_LINE, CONTROLLERS):
        line, place = divmod(index, BELTS_IN_LINE)
        rows.append(f"belt b{line}-{place} {travel}")
        bag, past = divmod(travel - STEP_MM - place * BELT_MM, PITCH_MM)
        if 0 <= bag < BAGS and past == 0:
            rows.append(f"blocked e{line}-{place}")
            if place == 0 or has_checkpoints:
                rows.append(f"tag e{line}-{place} t{line}-{bag}")
        if 0 <= bag < BAGS and past == BAG_MM:
            rows.append(f"clear e{line}-{place}")
    return "\n".join(rows).encode()


def start():
    ports = ["--controllers", f"127.0.0.1:{PORT}", "--staff", f"127.0.0.1:{PORT + 1}"]
    command = [os.environ["PROGRAM"], "--layout", "layout.json", *ports]
    server = subprocess.Popen(command, stdout=subprocess.PIPE)
    assert server.stdout.readline(), "the server didn't start"
    return server


def send_through(link, datagrams, acked, last, deadline):
    while min(acked) < last:
        assert time.monotonic() < deadline, "the server is too slow"
        for ahead in range(IN_FLIGHT):
            for controller, number in enumerate(acked):
                for _ in range(random.choices([0, 1, 2], [5, 90, 5])[0]):
                    if number + ahead < last:
                        link.sendto(datagrams[controller][number + ahead], ("127.0.0.1", PORT))
            time.sleep(0.002)
        try:
            while True:
                word, name, _, number = link.recv(200).decode().split()
                assert word == "ack", name
                acked[int(name[1:])] = max(acked[int(name[1:])], int(number))
        except TimeoutError:
            pass


def ask(question):
    with socket.create_connection(("127.0.0.1", PORT + 1)) as staff:
        staff.sendall(f"{question}\n".encode())
        replies = staff.makefile()
        return [replies.readline().strip() for _ in range(int(replies.readline().split()[1]))]


def run(has_checkpoints):
    random.seed(1)
    with open("layout.json", "w") as file:
        belts = [plan(*divmod(i, BELTS_IN_LINE), has_checkpoints) for i in range(LINES * BELTS_IN_LINE)]
        json.dump({"belts": belts}, file)
    datagrams = [[report(c, n + 1, has_checkpoints) for n in range(REPORTS)] for c in range(CONTROLLERS)]
    acked = [0] * CONTROLLERS
    link = socket.socket(socket.AF_INET, socket.SOCK_DGRAM)
    link.settimeout(0.02)

    began = time.monotonic()
    server = start()
    try:
        send_through(link, datagrams, acked, REPORTS // 2, began + 120)
        server.kill()
        server.wait()
        server = start()
        send_through(link, datagrams, acked, REPORTS * 3 // 4, began + 120)
        closing = ask("counts")
        assert ask("new_shift") == closing
        send_through(link, datagrams, acked, REPORTS, began + 120)
        print(f"{REPORTS / 10} s of reports took {time.monotonic() - began:.1f} s")

        total = LINES * BAGS
        early = int(closing[0].split("delivered=")[1].split()[0])
        assert 0 < early < total, closing
        for question, bags in [("counts all", total), ("counts", total - early)]:
            counts = ask(question)
            assert counts == [
                f"entered={bags} in_transit=0 delivered={bags} lost=0"
                " uncertain_in_transit=0 uncertain_delivered=0"
            ], counts
        assert ask("incidents") == ask("losses") == ask("jams") == []
        assert len(ask("belts")) == len(ask("slip")) == len(belts)
        assert " certain delivered place=b399-4 " in ask("bag t399-7")[0]
        server.terminate()
        assert server.wait(20) == 0
    finally:
        server.kill()


run(has_checkpoints=False)
shutil.rmtree("data")
run(has_checkpoints=True)
