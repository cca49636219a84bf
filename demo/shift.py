#!/usr/bin/env python3
"""shift.py CONTROLLER_PORT STAFF_PORT

Plays the two controllers of layout.json through a troubled 90 seconds, as fast as the server takes
them, and then prints what staff would read. The server has to be on this machine, with no secrets.
"""
import json
import pathlib
import socket
import sys
import time

TICK_MS = 10  # Every belt runs at 1 m/s, so it counts 10 mm in a tick.
DURATION_MS = 90_000
BELTS = json.loads(pathlib.Path(__file__).with_name("layout.json").read_text())["belts"]
PLANS = {belt["name"]: belt for belt in BELTS}

# When each bag is checked in, its belt, its tag and its length.
CHECK_INS = [(3000 * i, "east", f"012500000{i}", 600 + 40 * i) for i in range(6)] + [
    (24_000, "west", "0125000010", 850),
    (25_300, "west", "0125000011", 500),
    (50_000, "west", "0125000012", 700),
]


def speed(now):
    """Everything stops for ten seconds, near the end."""
    return 0 if 66_000 <= now < 76_000 else TICK_MS


def carried(bag, now):
    """How far a bag really moves in a tick."""
    is_held = (
        (bag["tag"] == "0125000010" and 27_000 <= now < 27_470)  # The next bag runs into it,
        or (bag["tag"] == "0125000011" and 33_000 <= now < 33_250)  # and later drops back.
        or (bag["tag"] == "0125000012" and 59_500 <= now < 64_000)  # It sticks in main-1.
    )
    return 0 if is_held else speed(now) / (1.04 if bag["belt"] == "east" else 1)


def simulate(run, start_ms):
    """Returns each controller's datagrams, in order."""
    datagrams = {belt["controller"]: [] for belt in BELTS}
    counts = dict.fromkeys(PLANS, 0)
    bags, blocked = [], set()
    for now in range(0, DURATION_MS, TICK_MS):
        bags += [
            dict(belt=belt, tag=tag, length=length, middle=900 - length / 2)
            for at, belt, tag, length in CHECK_INS
            if at == now
        ]
        for name in counts:
            counts[name] += speed(now)
        for bag in list(bags):
            plan = PLANS[bag["belt"]]
            bag["middle"] += carried(bag, now)
            has_fallen = bag["tag"] == "0125000002" and now == 20_000
            if has_fallen or (bag["middle"] >= plan["length_mm"] and "onto" not in plan):
                bags.remove(bag)
            elif bag["middle"] >= plan["length_mm"]:
                bag.update(belt=plan["onto"]["belt"], middle=plan["onto"].get("at_mm", 0))

        for controller, sent in datagrams.items():
            own = [belt for belt in BELTS if belt["controller"] == controller]
            lines = [line for belt in own for line in sense(belt, counts, bags, blocked)]
            if len(lines) > len(own) or now % 100 == 0:
                header = f"report {controller} {run} {len(sent) + 1} {start_ms + now}"
                sent.append("\n".join([header] + lines).encode())
    return datagrams


def sense(belt, counts, bags, blocked):
    yield f"belt {belt['name']} {counts[belt['name']]}"
    for beam in belt["beams"]:
        name = beam["name"]
        inside = [
            bag
            for bag in bags
            if bag["belt"] == belt["name"] and abs(bag["middle"] - beam["at_mm"]) < bag["length"] / 2
        ]
        if inside and name not in blocked:
            blocked.add(name)
            yield f"blocked {name}"
            if beam.get("reader"):
                yield f"tag {name} {inside[0]['tag']}"
        elif name in blocked and not inside:
            blocked.remove(name)
            yield f"clear {name}"


def deliver(port, run, datagrams):
    """Sends every report until it's acknowledged, with at most 50 in flight for each controller."""
    acked = dict.fromkeys(datagrams, 0)
    with socket.socket(socket.AF_INET, socket.SOCK_DGRAM) as link:
        link.connect(("127.0.0.1", port))
        link.settimeout(0.03)
        deadline = time.monotonic() + 60
        while any(acked[name] < len(sent) for name, sent in datagrams.items()):
            if time.monotonic() > deadline:
                sys.exit("the server isn't acknowledging")
            for name, sent in datagrams.items():
                for datagram in sent[acked[name] : acked[name] + 50]:
                    link.send(datagram)
            try:
                while True:
                    reply = link.recv(200).decode()
                    if not reply.startswith("ack "):
                        sys.exit(reply)
                    _, name, acked_run, number = reply.split()
                    if int(acked_run) == run:
                        acked[name] = max(acked[name], int(number))
            except TimeoutError:
                pass


def main():
    controller_port, staff_port = map(int, sys.argv[1:])
    run = int(time.time() * 1000)
    deliver(controller_port, run, simulate(run, run - DURATION_MS))
    with socket.create_connection(("127.0.0.1", staff_port)) as staff:
        replies = staff.makefile()
        for question in ["counts", "losses", "slip", "jams", "incidents", "bag 0125000002"]:
            staff.sendall(f"{question}\n".encode())
            print(f"> {question}")
            for _ in range(int(replies.readline().split()[1])):
                print(replies.readline(), end="")


if __name__ == "__main__":
    main()
