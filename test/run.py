#!/usr/bin/env python3
"""Tries the built server over real sockets. It's in PROGRAM, and PORT is a free port."""
import contextlib
import os
import random
import re
import socket
import subprocess
import threading
import time
from concurrent.futures import ThreadPoolExecutor

PORT = int(os.environ["PORT"])


class Client:
    def __init__(self, first_line):
        self.socket = socket.create_connection(("127.0.0.1", PORT), timeout=20)
        self.lines = self.socket.makefile(encoding="utf-8")
        self.send(first_line)

    def send(self, line):
        self.socket.sendall(f"{line}\r\n".encode())

    def read_to(self, wanted):
        """Returns everything up to the end of the next line that contains `wanted`."""
        text = ""
        for line in self.lines:
            text += line
            if wanted in line:
                return text
        raise AssertionError(f"the connection closed before {wanted!r}, after:\n{text}")


@contextlib.contextmanager
def server(*options):
    command = [os.environ["PROGRAM"], "--listen", f"127.0.0.1:{PORT}", *options]
    process = subprocess.Popen(command, stdout=subprocess.PIPE, text=True)
    try:
        assert process.stdout.readline().startswith("listening on")
        yield
        process.terminate()
        assert process.wait(10) == 0
    finally:
        process.kill()


def arrive(name):
    client = Client(name)
    client.read_to(f"{name} is here.")
    return client


def play_a_full_door():
    """Eight robbers play at random, and all that they're told is checked by acting the game out."""
    names = ["Ann", "Bob", "Cy", "Di", "Ed", "Flo", "Gus", "Abcdefghijklmnop"]
    clients = {name: arrive(name) for name in names}
    clients["Ann"].send("start")
    pages = {name: client.read_to("You have four bags") for name, client in clients.items()}

    # The figure lists the places in the forward direction.
    figure = re.findall(r"  ([|<])  (\w+)", pages["Ann"])
    places = [name for _, name in figure]
    gap = [mark for mark, _ in figure].index("<")
    held, posted = dict.fromkeys(names, 4), dict.fromkeys(names, 0)
    history = {name: [] for name in names}
    dice = random.Random(1)
    for _ in range(10):
        moves = {name: dice.choice("FB...") for name in names}
        floor = [0 if moves[name] == "." else held[name] for name in places]
        for name, move in moves.items():
            clients[name].send({"F": "forward", "B": "backward", ".": "hug"}[move])
            history[name].append(move)
            if move != ".":
                held[name] = 0
                places = places[-1:] + places[:-1] if move == "F" else places[1:] + places[:1]
        for name, bags in zip(places, floor):
            held[name] += bags
        if held[places[gap]] > 0:
            held[places[gap]] -= 1
            posted[places[gap]] += 1

        for name, client in clients.items():
            page = client.read_to("Question ")
            assert re.findall(r"Private: (\w+)", page) == [name], page
            assert re.findall(r"\d = (\d+)\n", page) == [str(held[name])], page

    winners = {name for name in names if posted[name] == max(posted.values())}
    for client in clients.values():
        page = client.read_to("Type start to rob it again.")
        verdict = re.search(r"= 32 bags\.\n\n(.*?)\s(has|have)\sposted", page, re.DOTALL).group(1)
        assert set(re.findall(r"\w+", verdict)) - {"and"} == winners, page
        for name in names:
            assert re.search(rf"{name} +{' +'.join(map(re.escape, history[name]))}\n", page), page
            assert re.search(rf"{name} +{posted[name]} +{held[name]}  ", page), page


def fill_the_bank():
    """A game runs on time for a hundred guests. Half shout the longest lines, and half don't read."""
    guests = [arrive(f"Guest{number}") for number in range(100)]
    Client("Latecomer").read_to("The bank is full.")

    began = time.monotonic()
    guests[0].send("start")
    longest = "a" * (512 - len("say "))
    rows = [f"  | {longest[at:at + 68]}\n" for at in range(0, len(longest), 68)]

    def shout_and_listen(guest):
        guest.send("\r\n".join([f"say {longest}"] * 20))
        page = guest.read_to("Type start to rob it again.")
        assert 10 <= time.monotonic() - began < 25
        for _ in range(50 * 20 - page.count(rows[-1])):
            page += guest.read_to(rows[-1])
        return page

    with ThreadPoolExecutor(50) as pool:
        for page in pool.map(shout_and_listen, guests[::2]):
            assert page.count(">\n" + "".join(rows)) == 50 * 20


def ask_for_the_answers():
    """A hundred guests with the longest names each spend a whole burst on the largest door's."""
    guests = [arrive("\U00020000" * 15 + chr(0x20000 + number)) for number in range(100)]
    guests[0].send("start")
    for guest in guests[:8]:
        guest.read_to("You have four bags")
    for _ in range(10):
        for guest in guests[:8]:
            guest.send("forward")
        for guest in guests[:8]:
            guest.read_to("Question ")

    last_line = "Type start to rob it again."
    page = guests[-1].read_to(last_line)
    ending = page[page.index(f"\n{'=' * 72}\nHAPPY NEW YEAR"):page.index(f"\n{last_line}")]
    reprint = f"From the last game that reached midnight:\n{ending}"

    def ask(guest):
        guest.send("\r\n".join(["answers"] * 20 + ["look"]))
        return guest.read_to("Type start to begin.")

    with ThreadPoolExecutor(100) as pool:
        for page in pool.map(ask, guests):
            assert page.count(reprint) == 20, page


def accuse_in_every_exercise(names):
    """A hundred guests make nine accusations each, and then read the working, ending and scores."""
    guests = [arrive(name) for name in names]
    guests[0].send("start")
    for guest in guests[:8]:
        guest.read_to("You have four bags")
    for _ in range(9):
        for guest in guests[:8]:
            guest.send("backward")
        for guest in guests[:8]:
            guest.read_to("Question ")

    def accuse(number):
        for exercise in range(1, 10):
            guests[number].send(f"accuse {names[(number + 1) % 8]} backward in {exercise}")
        guests[number].read_to("EXERCISE 10 of 10")
        for _ in range(900):
            guests[number].read_to(" accuses ")

    def read_the_working(guest):
        guest.send("\r\n".join(["working"] * 5))
        for _ in range(5):
            assert guest.read_to("in every exercise so far.").count(" accuses ") == 900
        guest.send("scores")
        assert guest.read_to("There are 80 more names").count("      0\n") == 20

    def read_the_ending(guest):
        page = guest.read_to("Type start to rob it again.")
        assert page.count("Right") == 900 and page.count("  27\n") == 100
        guest.send("answers\r\nlook")
        assert guest.read_to("Type start to begin.").count("Right") == 900
        guest.send("scores")
        assert guest.read_to("There are 80 more names").count("     27\n") == 20

    with ThreadPoolExecutor(100) as pool:
        list(pool.map(accuse, range(100)))
        list(pool.map(read_the_working, guests))
        for guest in guests[:8]:
            guest.send("hug")
        list(pool.map(read_the_ending, guests))


def paste_during_a_flood(letter):
    """A robber is slowed while a stranger's comings and goings are announced. She keeps reading."""
    robbers = [arrive(name) for name in ["Ann", "Bob", "Cy"]]
    robbers[0].send("start")
    for robber in robbers:
        robber.read_to("You have four bags")

    names = [letter * 14 + f"{number:02}" for number in range(90)]
    lurkers = [arrive(name) for name in names[:50]]
    is_over = threading.Event()

    def come_and_go(name):
        while not is_over.is_set():
            with socket.create_connection(("127.0.0.1", PORT), timeout=20) as visit:
                visit.sendall(f"{name}\n".encode())
                with visit.makefile("rb") as lines:
                    any(b"THE RULES" in line or b"is taken" in line for line in lines)

    def listen(robber):
        for _ in range(3):
            robber.read_to("<Ann>")
            rows = [robber.read_to("  | ") for _ in range(8)]
            assert "".join(rows).replace("|", "").split() == ["word"] * 100, rows
        robber.send("help")
        robber.read_to("WHAT TO TYPE")

    with ThreadPoolExecutor(43) as pool:
        try:
            visits = [pool.submit(come_and_go, name) for name in names[50:]]
            robbers[0].send("\r\n".join(["say" + " word" * 100] * 3))
            list(pool.map(listen, robbers))
        finally:
            is_over.set()
    for visit in visits:
        visit.result()
    for lurker in lurkers:
        lurker.socket.close()


def send_an_endless_line():
    """The server takes it slowly, so the sender is soon held up by the sockets' buffers."""
    guest = arrive("Ann")
    guest.socket.settimeout(2)
    try:
        guest.socket.sendall(b"a" * (200 << 20))
    except socket.timeout:
        return
    raise AssertionError("the server read 200 MB of one line in two seconds")


def fail_to_start():
    """A bad option exits with 2. The port is in use, so good ones exit with 1."""
    def run(*options):
        command = [os.environ["PROGRAM"], *options]
        return subprocess.run(command, capture_output=True, text=True, timeout=20)

    listen = ["--listen", f"127.0.0.1:{PORT}"]
    for thinking_time in ["0s", "25h"]:
        ended = run(*listen, "--thinking-time", thinking_time)
        assert ended.returncode == 2 and "has to be from 1s to 24h" in ended.stderr, ended
    assert run().returncode == 2
    assert run(*listen).returncode == 1


with server():
    fail_to_start()
with server():
    play_a_full_door()
with server():
    ask_for_the_answers()
with server():
    accuse_in_every_exercise(["Abcdefghijklmn" + chr(97 + n // 10) + chr(97 + n % 10) for n in range(100)])
with server():
    accuse_in_every_exercise(["\U00020000" * 15 + chr(0x20000 + n) for n in range(100)])
with server():
    paste_during_a_flood("A")
with server():
    paste_during_a_flood("\U00020000")
with server():
    send_an_endless_line()
with server("--thinking-time", "1s"):
    fill_the_bank()
