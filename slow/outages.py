#!/usr/bin/env python3
"""Cuts a player's network without closing their connection, as when wifi drops.

Run it from the project's top, after `stet build`. It needs Linux, and takes two and a half minutes.
It can't be a scene in src/main.tests, since the simulated network ignores a socket's time limits.
"""
import concurrent.futures
import contextlib
import ctypes
import itertools
import os
import socket
import struct
import subprocess
import time

SO_ATTACH_FILTER, SO_DETACH_FILTER = 26, 27


class Player:
    def __init__(self, port, name, table):
        self.socket = socket.create_connection(("127.0.0.1", port))
        self.greeting = self.send(f"{name}\n{table}\n")

    def send(self, text):
        """Returns what arrives until there's a second of silence."""
        self.socket.settimeout(1)
        self.socket.sendall(text.encode())
        screen = b""
        with contextlib.suppress(socket.timeout):
            while data := self.socket.recv(65536):
                screen += data
        return screen.decode()

    def lose_network(self):
        """Has this socket drop each packet that it's sent, before it's acknowledged."""
        drop_all = ctypes.create_string_buffer(struct.pack("HBBI", 6, 0, 0, 0))  # BPF's `ret 0`
        program = struct.pack("HP", 1, ctypes.addressof(drop_all))
        self.socket.setsockopt(socket.SOL_SOCKET, SO_ATTACH_FILTER, program)

    def regain_network(self):
        self.socket.setsockopt(socket.SOL_SOCKET, SO_DETACH_FILTER, 0)


def gets_seat_back_within_the_step(port):
    ann, bob = Player(port, "Ann", "globe"), Player(port, "Bob", "globe")
    ann.send("/start\n")
    bob.lose_network()
    cy = Player(port, "Cy", "globe")
    time.sleep(120)
    again = Player(port, "Bob", "globe")
    assert "TEACH: Type 3 lines" in again.greeting, again.greeting
    assert "Bob has left.\nBob sits down.\n" == cy.send("")


def stays_through(port, quiet_before, outage, has_news):
    table = f"s{quiet_before}o{outage}n{has_news:d}"
    ann, bob = Player(port, "Ann", table), Player(port, "Bob", table)
    time.sleep(quiet_before - 1)  # Bob has already been quiet for a second.
    bob.lose_network()
    start = time.monotonic()
    cy = Player(port, "Cy", table) if has_news else None
    time.sleep(start + outage - time.monotonic())
    bob.regain_network()
    time.sleep(30)
    assert "Bob has left." not in ann.send(""), table
    assert "no such command" in bob.send("/hello\n"), table


def only_a_lasting_outage_ends_a_connection(port, is_lasting, is_playing, quiet_before, news_at):
    """The table's news may be on its way to Bob at any point in the outage, or never."""
    table = f"t{is_lasting:d}{is_playing:d}q{quiet_before}n{news_at}"
    ann, bob = Player(port, "Ann", table), Player(port, "Bob", table)
    if is_playing:
        ann.send("/start\n")
    time.sleep(quiet_before)

    bob.lose_network()
    start = time.monotonic()
    events = [] if is_lasting else [(15, bob.regain_network)]
    if news_at is not None:
        events.append((news_at, lambda: Player(port, "Cy", table)))
    for at, happen in sorted(events, key=lambda event: event[0]):
        time.sleep(max(0, start + at - time.monotonic()))
        happen()

    time.sleep(start + 125 - time.monotonic())
    assert ("Bob has left." in ann.send("")) == is_lasting, table
    if not is_lasting:
        assert "no such command" in bob.send("/hello\n"), table


def main():
    command = [os.environ.get("PROGRAM", "tmp/main"), "--listen", "127.0.0.1:0"]
    with subprocess.Popen(command, stdout=subprocess.PIPE, text=True) as server:
        try:
            port = int(server.stdout.readline().rpartition(":")[2])
            either = [False, True]
            cases = list(itertools.product(either, either, [0, 15], [0, 25, 50, 95, None]))
            with concurrent.futures.ThreadPoolExecutor(len(cases) + 4) as pool:
                runs = [pool.submit(gets_seat_back_within_the_step, port)]
                for case in [(19, 35, False), (10, 45, False), (1, 45, True)]:
                    runs.append(pool.submit(stays_through, port, *case))
                for case in cases:
                    runs.append(pool.submit(only_a_lasting_outage_ends_a_connection, port, *case))
            failures = [repr(run.exception()) for run in runs if run.exception()]
            assert not failures, f"{len(failures)} of {len(runs)} failed: {failures}"
        finally:
            server.terminate()
    print("passed")


main()
