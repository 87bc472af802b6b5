#!/usr/bin/env python3
"""Cuts a player's network without closing their connection, as when wifi drops.

Run it from the project's top, after `stet build`. It needs Linux, and takes two minutes. It can't
be a scene in src/main.tests, since the simulated network ignores a socket's time limits.
"""
import contextlib
import ctypes
import os
import socket
import struct
import subprocess
import time

SO_ATTACH_FILTER = 26


class Player:
    def __init__(self, port, name, table):
        self.socket = socket.create_connection(("127.0.0.1", port))
        self.greeting = self.send(f"{name}\n{table}\n")

    def send(self, text):
        """Returns what arrives until there's a second of silence."""
        self.socket.settimeout(1)
        self.socket.sendall(text.encode())
        screen = b""
        with contextlib.suppress(socket.timeout):
            while data := self.socket.recv(65536):
                screen += data
        return screen.decode()

    def lose_network(self):
        """Has this socket drop each packet that it's sent, before it's acknowledged."""
        drop_all = ctypes.create_string_buffer(struct.pack("HBBI", 6, 0, 0, 0))  # BPF's `ret 0`
        program = struct.pack("HP", 1, ctypes.addressof(drop_all))
        self.socket.setsockopt(socket.SOL_SOCKET, SO_ATTACH_FILTER, program)


def gets_seat_back_within_the_step(port):
    ann, bob = Player(port, "Ann", "globe"), Player(port, "Bob", "globe")
    ann.send("/start\n")
    bob.lose_network()
    cy = Player(port, "Cy", "globe")
    time.sleep(120)
    again = Player(port, "Bob", "globe")
    assert "TEACH: Type 3 lines" in again.greeting, again.greeting
    assert "Bob has left.\nBob sits down.\n" == cy.send("")


def main():
    command = [os.environ.get("PROGRAM", "tmp/main"), "--listen", "127.0.0.1:0"]
    with subprocess.Popen(command, stdout=subprocess.PIPE, text=True) as server:
        try:
            port = int(server.stdout.readline().rpartition(":")[2])
            gets_seat_back_within_the_step(port)
        finally:
            server.terminate()
    print("passed")


main()
