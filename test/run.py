#!/usr/bin/env python3
"""Tries the built server over real sockets. It's in PROGRAM, and PORT is a free port."""
import os
import socket
import subprocess

PORT = int(os.environ["PORT"])


class Client:
    def __init__(self, first_line):
        self.socket = socket.create_connection(("127.0.0.1", PORT), timeout=20)
        self.lines = self.socket.makefile(encoding="utf-8")
        self.send(first_line)

    def send(self, line):
        self.socket.sendall(f"{line}\r\n".encode())

    def read_to(self, wanted):
        """Returns everything up to the end of the next line that contains `wanted`."""
        text = ""
        for line in self.lines:
            text += line
            if wanted in line:
                return text
        raise AssertionError(f"the connection closed before {wanted!r}, after:\n{text}")


def fill_the_bank():
    guests = []
    for number in range(100):
        guests.append(Client(f"Guest{number}"))
        guests[-1].read_to(f"Guest{number} is here.")
    Client("Latecomer").read_to("The bank is full.")

    longest = "a" * (512 - len("say "))
    guests[0].send(f"say {longest}")
    for guest in guests:
        guest.read_to(f"<Guest0> {longest}")
    return guests


def main():
    command = [os.environ["PROGRAM"], "--listen", f"127.0.0.1:{PORT}"]
    server = subprocess.Popen(command, stdout=subprocess.PIPE, text=True)
    try:
        assert server.stdout.readline().startswith("listening on")
        guests = fill_the_bank()
        server.terminate()
        guests[0].read_to("The bank is closing.")
        assert server.wait(10) == 0
    finally:
        server.kill()


main()
