#!/usr/bin/env python3
"""Kills the built server while a jam at a checkpoint has a shadow under way, and starts it again.

It does the same with data that an earlier release wrote, from before a belt kept its beams in one
record. Those folders are in old_data/, each under the time of the last report that it has. The test
runner sets PROGRAM and PORT.
"""
import contextlib
import json
import os
import pathlib
import shutil
import socket
import subprocess

PORT = int(os.environ["PORT"])
OLD_DATA = pathlib.Path(__file__).resolve().with_name("old_data")


def plan(name, positions, has_readers):
    beams = [dict(name=f"{name}-{i + 1}", at_mm=at, reader=has_readers) for i, at in enumerate(positions)]
    return dict(name=name, controller="p", length_mm=7000, um_per_count=1000, beams=beams)


BELTS = [plan("a", [1000, 5000], True) | {"onto": {"belt": "b"}}, plan("b", [2000, 5000], False)]

# B sticks in the checkpoint a-2 while A rides on. Each belt's count is the time.
SHADOWS = {
    "a-1": [(1000, 1600), (2000, 2900)],
    "a-2": [(5400, 12_900)],
    "b-1": [(9400, 10_000), (16_000, 16_900)],
    "b-2": [(12_400, 13_000), (19_000, 19_900)],
}
TAGS = {("a-1", 1000): "A", ("a-1", 2000): "B", ("a-2", 5400): "A", ("a-2", 6000): "B"}


def report(time):
    rows = [f"report p 1 {time // 100 + 1} {time}"]
    for belt in BELTS:
        rows.append(f"belt {belt['name']} {time}")
        for beam in [it["name"] for it in belt["beams"]]:
            rows += [f"blocked {beam}" for start, _ in SHADOWS[beam] if start == time]
            rows += [f"tag {beam} {tag}" for key, tag in TAGS.items() if key == (beam, time)]
            rows += [f"clear {beam}" for _, end in SHADOWS[beam] if end == time]
    return "\n".join(rows).encode()


def send(first, last):
    """Sends the reports from one time to another, until they're acknowledged."""
    with socket.socket(socket.AF_INET, socket.SOCK_DGRAM) as link:
        link.settimeout(0.5)
        for _ in range(100):
            for time in range(first, last + 1, 100)[:50]:
                link.sendto(report(time), ("127.0.0.1", PORT))
            with contextlib.suppress(TimeoutError):
                first = max(first, int(link.recv(200).split()[3]) * 100)
            if first > last:
                return
    raise AssertionError("the server isn't acknowledging")


def ask(question, words):
    """Returns the first few words of each row."""
    with socket.create_connection(("127.0.0.1", PORT + 1)) as staff:
        staff.sendall(f"{question}\n".encode())
        replies = staff.makefile()
        return [" ".join(replies.readline().split()[:words]) for _ in range(int(replies.readline().split()[1]))]


def command(data, port):
    ports = ["--controllers", f"127.0.0.1:{port}", "--staff", f"127.0.0.1:{port + 1}"]
    return [os.environ["PROGRAM"], "--layout", "layout.json", "--data", data, *ports]


@contextlib.contextmanager
def server(data):
    with subprocess.Popen(command(data, PORT), stdout=subprocess.PIPE) as process:
        try:
            assert process.stdout.readline(), "the server didn't start"
            yield
        finally:
            process.kill()


def finish(data, killed_at):
    with server(data):
        send(killed_at + 100, 30_000)
        assert ask("bag A", 4) == ["#1/A certain delivered place=b"]
        assert ask("bag B", 4) == ["#2/B certain delivered place=b"]
        assert ask("counts", 4) == ["entered=2 in_transit=0 delivered=2 lost=0"]
        assert ask("losses", 3) == ["bunched place=a-2 bags=2"]
        assert ask("jams", 4) == ["1 ended blocked place=a-2"]


pathlib.Path("layout.json").write_text(json.dumps({"belts": BELTS}))
for killed_at in [11_000, 12_900]:
    with server(f"new-{killed_at}"):
        send(0, killed_at)
    finish(f"new-{killed_at}", killed_at)

    shutil.unpack_archive(OLD_DATA / f"{killed_at}.tar.xz", f"old-{killed_at}")
    finish(f"old-{killed_at}", killed_at)

# A second server can't have the same data, and doesn't disturb the first.
with server("shared"):
    assert subprocess.run(command("shared", PORT + 2), timeout=60).returncode == 3
    assert ask("counts", 1) == ["entered=0"]
