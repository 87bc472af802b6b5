#!/usr/bin/env python3
"""Cuts a player's network without closing their connection, as when wifi drops.

Run it from the project's top, after `stet build`. It needs Linux, and takes two and a half minutes.
It can't be a scene in src/main.tests, since the simulated network ignores a socket's time limits.
"""
import concurrent.futures
import contextlib
import ctypes
import os
import resource
import socket
import struct
import subprocess
import time

SO_ATTACH_FILTER, SO_DETACH_FILTER = 26, 27
LASTING = None


class Player:
    def __init__(self, port, name, table, patience=1):
        self.socket = socket.create_connection(("127.0.0.1", port))
        self.greeting = self.send(f"{name}\n{table}\n", patience)

    def send(self, text, patience=1):
        """Returns what arrives until there's that many seconds of silence."""
        self.socket.settimeout(patience)
        self.socket.sendall(text.encode())
        screen = b""
        with contextlib.suppress(socket.timeout):
            while data := self.socket.recv(65536):
                screen += data
        return screen.decode()

    def acknowledge_late(self):
        """Has the server measure a round trip of 40 ms, which changes when it resends text."""
        for _ in range(30):
            self.socket.sendall(b"\n")
            self.socket.setsockopt(socket.IPPROTO_TCP, socket.TCP_QUICKACK, 0)
            self.send("", patience=0.1)

    def lose_network(self):
        """Has this socket drop each packet that it's sent, before it's acknowledged."""
        drop_all = ctypes.create_string_buffer(struct.pack("HBBI", 6, 0, 0, 0))  # BPF's `ret 0`
        program = struct.pack("HP", 1, ctypes.addressof(drop_all))
        self.socket.setsockopt(socket.SOL_SOCKET, SO_ATTACH_FILTER, program)

    def regain_network(self):
        self.socket.setsockopt(socket.SOL_SOCKET, SO_DETACH_FILTER, 0)


def gets_seat_back_within_the_step(port):
    ann, bob = Player(port, "Ann", "globe"), Player(port, "Bob", "globe")
    ann.send("/start\n")
    bob.lose_network()
    cy = Player(port, "Cy", "globe")
    time.sleep(120)
    again = Player(port, "Bob", "globe")
    assert "TEACH: Type 3 lines" in again.greeting, again.greeting
    assert "Bob has left.\nBob sits down.\n" == cy.send("")


def only_a_lasting_outage_ends_a_connection(port, is_playing, is_far, quiet_before, outage, news_at):
    """The table's news may be on its way to Bob at any point in the outage, or never."""
    table = f"p{is_playing:d}f{is_far:d}q{quiet_before}o{outage}n{news_at}"
    ann, bob = Player(port, "Ann", table), Player(port, "Bob", table)
    if is_far:
        bob.acknowledge_late()
    bob.send("/start\n" if is_playing else "\n")
    time.sleep(quiet_before - 1)  # Bob has already been quiet for a second.

    bob.lose_network()
    start = time.monotonic()
    events = [] if outage is LASTING else [(outage, bob.regain_network)]
    if news_at is not None:
        events.append((news_at, lambda: Player(port, "Cy", table, patience=0.01)))
    for at, happen in sorted(events, key=lambda event: event[0]):
        time.sleep(max(0, start + at - time.monotonic()))
        happen()

    time.sleep(start + 120 - time.monotonic())
    assert ("Bob has left." in ann.send("", patience=0.01)) == (outage is LASTING), table
    if outage is not LASTING:
        assert "no such command" in bob.send("/hello\n"), table


def outages():
    """Yields how long Bob is quiet, how long his outage lasts, and how far into it there's news."""
    for quiet_before in range(1, 26):
        for outage in [15, 35, 45, LASTING]:
            yield quiet_before, outage, None
    for quiet_before in [1, 4, 15]:
        for news_at in [0, 25, 50, 95]:
            yield quiet_before, 15, news_at
        for news_at in [*range(0, 45, 4), 50, 95]:
            yield quiet_before, 45, news_at
        # The worst time is just before the server would have given up on its probes.
        for news_at in [0, 25, *range(45, 62), 95]:
            yield quiet_before, LASTING, news_at


def main():
    _, most_files = resource.getrlimit(resource.RLIMIT_NOFILE)
    resource.setrlimit(resource.RLIMIT_NOFILE, (most_files, most_files))
    command = [os.environ.get("PROGRAM", "tmp/main"), "--listen", "127.0.0.1:0"]
    with subprocess.Popen(command, stdout=subprocess.PIPE, text=True) as server:
        try:
            port = int(server.stdout.readline().rpartition(":")[2])
            players = [(False, False), (True, False), (True, True)]
            cases = [(*player, *outage) for player in players for outage in outages()]
            with concurrent.futures.ThreadPoolExecutor(len(cases) + 1) as pool:
                runs = [pool.submit(gets_seat_back_within_the_step, port)]
                for case in cases:
                    runs.append(pool.submit(only_a_lasting_outage_ends_a_connection, port, *case))
            failures = [repr(run.exception()) for run in runs if run.exception()]
            assert not failures, f"{len(failures)} of {len(runs)} failed: {failures}"
        finally:
            server.terminate()
    print("passed")


main()
