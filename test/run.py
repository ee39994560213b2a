#!/usr/bin/env python3
"""Runs the built switch with the largest plan and thousands of phones, and kills and restarts it.

Each check gets a new switch with no plan, so they can run in any order. To run just some:

    PROGRAM=tmp/main PORT=7000 test/run.py check_bursts check_restarts
"""
import contextlib
import multiprocessing
import os
import random
import re
import resource
import select
import socket
import subprocess
import sys
import tempfile
import time
from concurrent.futures import ProcessPoolExecutor

PROGRAM = os.path.abspath(os.environ["PROGRAM"])
PORT = int(os.environ["PORT"])
TOKEN = os.urandom(16).hex()
SITES, EXTENSIONS = 50, 400
MAX_FILES = resource.getrlimit(resource.RLIMIT_NOFILE)[1]


class Client:
    def __init__(self, port, buffer_size=None):
        self.socket = socket.socket()
        if buffer_size:  # Otherwise the system may go on enlarging it.
            self.socket.setsockopt(socket.SOL_SOCKET, socket.SO_RCVBUF, buffer_size)
        self.socket.settimeout(120)
        self.socket.connect(("127.0.0.1", port))
        self.input = self.socket.makefile()

    def send(self, line):
        self.socket.sendall(f"{line}\n".encode())

    def close(self):
        self.input.close()
        self.socket.close()

    def read(self):
        return self.input.readline().rstrip("\n")

    def expect(self, line):
        got = self.read()
        assert got == line, f"expected {line!r}, got {got!r}"

    def ask(self, line, reply):
        self.send(line)
        self.expect(reply)

    def listing(self, request, status="OK"):
        self.send(request)
        word, count = self.read().split()
        assert word == status, word
        return [self.read() for _ in range(int(count))]


class Switch:
    """The running program, and how many plans it has accepted."""

    def __init__(self, folder):
        self.folder, self.revision = folder, 0

    def start(self):
        self.process = subprocess.Popen(
            [PROGRAM, "--listen", f"127.0.0.1:{PORT}", "--admin", f"127.0.0.1:{PORT + 1}"],
            cwd=self.folder,
            env={**os.environ, "ADMIN_TOKENS": f"test:{TOKEN}"},
            stdout=subprocess.PIPE,
        )
        for _ in range(2):
            assert self.process.stdout.readline(), "the switch didn't start"

    def kill(self):
        self.process.kill()
        self.process.wait()

    def shut_down(self):
        self.process.terminate()
        assert self.process.wait(30) == 0

    def load(self, plan, command="LOAD"):
        admin = sign_in()
        admin.send(f"{command}\n{plan}\nEND")
        self.expect_loaded(admin)

    def expect_loaded(self, admin):
        self.revision += 1
        admin.expect(f"LOADED {self.revision}")


CHECKS = {}


def check(function):
    """Marks a function as a check, which is passed its own Switch."""
    CHECKS[function.__name__] = function
    return function


# ## Phones and administrators


def sign_in():
    admin = Client(PORT + 1)
    admin.ask(f"ADMIN {TOKEN}", "OK")
    return admin


def register(site, extension, buffer_size=None):
    phone = Client(PORT, buffer_size)
    phone.ask(f"REGISTER s{site} {extension}", f"REGISTERED s{site}/{extension}")
    return phone


def dial(phone, number, callee):
    phone.ask("DIAL", "DIALTONE")
    for key in number[:-1]:
        phone.ask(f"KEY {key}", "MORE")
    phone.ask(f"KEY {number[-1]}", f"RINGING {callee}")


def connect_call(n, callee_buffer_size=None):
    caller, callee = register(0, n), register(1, n, callee_buffer_size)
    dial(caller, f"801{n}", f"s1/{n}")
    callee.expect(f"INCOMING 800{n}")
    callee.ask("ANSWER", "CONNECTED")
    caller.expect("CONNECTED")
    return caller, callee


def flood(speaker):
    """Sends messages until the other end stays backed up, and returns how many were accepted."""
    accepted = refusals = 0
    while refusals < 10:
        speaker.send("SAY " + "x" * 1000)
        if speaker.read() == "OK":
            accepted, refusals = accepted + 1, 0
        else:
            refusals += 1
            time.sleep(0.05)
    return accepted


def back_up(n):
    """Returns both ends of a call, and how many messages the second has yet to read."""
    caller, callee = connect_call(n, callee_buffer_size=4096)
    caller.socket.settimeout(20)
    unread = 0
    for _ in range(2):  # The system may find a little more room when the phone sends something.
        unread += flood(caller)
        callee.send("SAY a")
        caller.expect("HEARD a")
    return caller, callee, unread + flood(caller)


# ## Plans

# connect_call and back_up need these prefixes. At s1, 202 is hidden behind 20.
TWO_SITES = """\
emergency 999 s0 100
site s0 0
extensions 100 301 302 303 304
rule 801XXX s1 XXX
site s1 1
extensions 20 202 301 302 303 304
rule 800XXX s0 XXX"""


def plan_for_all_phones(rules_at, heading=()):
    """Declares 20,000 phones, after the heading's lines. Each site has `rules_at(site)`."""
    lines = list(heading)
    for site in range(SITES):
        lines.append(f"site s{site} {site}")
        lines.append("extensions " + " ".join(str(100 + i) for i in range(EXTENSIONS)))
        lines += rules_at(site)
    return "\n".join(lines)


def largest_plan(prefix):
    """A million numbers: every site has a prefix for every other."""
    return plan_for_all_phones(
        lambda site: [f"rule {prefix}{to:02}XXX s{to} XXX" for to in range(SITES) if to != site]
    )


def hidden_plan(shift):
    """Nearly a million numbers behind the short code 8, with each prefix `shift` sites along."""
    rules = [f"rule 8{to:02}XXX s{(to + shift) % SITES} XXX" for to in range(48)]
    return plan_for_all_phones(lambda _: ["rule 8 s0 101", *rules], ["emergency 999 s0 100"])


# ## The largest plans


@check
def check_refusals(switch):
    """The largest plan is refused with one more number, a site without help, or other prefixes."""
    plan = largest_plan(8)
    switch.load(plan)
    admin = sign_in()
    admin.ask(
        f"LOAD\n{plan}\nrule 0 s0 100\nEND",
        "REFUSED line 2551: a plan has at most 1000000 numbers, once its rules are applied",
    )
    admin.ask(
        "LOAD\n" + plan.replace("rule 848XXX s48 XXX", "", 1) + "\nemergency 999 s0 100\nEND",
        "REFUSED line 1: s0 has no emergency number, though another site has one",
    )
    assert len(admin.listing(f"LOAD\n{largest_plan(7)}\nEND", "BREAKS")) == 980_000
    switch.load(plan)


@check
def check_phones_are_served_during_a_load(switch):
    """A phone gets its replies while one large plan is compared with another."""
    plan = largest_plan(8)
    switch.load(plan)
    admin, phone, slowest = sign_in(), register(0, 499), 0
    admin.send(f"LOAD\n{plan}\nEND")
    for _ in range(100):
        began = time.monotonic()
        phone.ask("HANGUP", "OK")
        slowest = max(slowest, time.monotonic() - began)
        time.sleep(0.02)
    switch.expect_loaded(admin)
    print(f"while a plan loaded, a phone waited {slowest * 1000:.0f} ms at most")


@check
def check_restarts(switch):
    """The last plan and its revision outlast both a kill and a shutdown."""
    plan = largest_plan(8)
    switch.load(plan)
    for stop in [switch.kill, switch.shut_down]:
        stop()
        switch.start()
        admin = sign_in()
        assert admin.listing("SHOW") == plan.split("\n")
        for question in ["AMBIGUOUS", "HIDDEN", "UNREACHABLE"]:
            assert admin.listing(f"{question} s7") == []

    switch.load(hidden_plan(0), "RENUMBER")
    switch.kill()
    switch.start()
    assert sign_in().listing("SHOW") == hidden_plan(0).split("\n")
    switch.load(TWO_SITES, "RENUMBER")


@check
def check_hidden_numbers_and_dropped_site(switch):
    """BREAKS lists each hidden number once, and a phone whose site is dropped can call for help."""
    switch.load(hidden_plan(0))
    broken = sign_in().listing(f"LOAD\n{hidden_plan(1)}\nEND", "BREAKS")
    assert len(broken) == len(set(broken)) == SITES * 48 * EXTENSIONS

    desk, caller = register(0, 100), register(49, 498)
    switch.load(hidden_plan(0).split("\nsite s49 ")[0], "RENUMBER")
    caller.expect("REMOVED")
    dial(caller, "999", "s0/100")
    desk.expect("EMERGENCY 999 s49/498")
    desk.expect("INCOMING removed s49/498")


@check
def check_marked_plan(switch):
    """Nearly a million numbers are marked, and LOAD may add or remove the marks."""
    plan = largest_plan(8).replace("rule 800XXX s0 XXX", "rule 7XXX s0 XXX")
    plan = plan.replace("rule 849XXX s49 XXX", "rule 800XXX s0 XXX")
    marked = re.sub(r"(?m)^rule 8.*", r"\g<0> shown", plan)
    switch.load(plan)
    caller, callee = register(0, 499), register(48, 499)
    for source, shown in [(marked, "800499"), (plan, "7499")]:
        switch.load(source)
        dial(caller, "848499", "s48/499")
        callee.expect(f"INCOMING {shown}")
        caller.ask("HANGUP", "OK")
        callee.expect("ENDED")


# ## Many calls and messages


@check
def check_calls(switch):
    """On a plan that was restored, two hundred calls are up at once, and each is then returned."""
    switch.load(largest_plan(8))
    switch.kill()
    switch.start()
    pairs = [(n, register(0, n), register(1 + n % 49, n)) for n in range(100, 300)]
    for n, caller, callee in pairs:
        dial(caller, f"8{1 + n % 49:02}{n}", f"s{1 + n % 49}/{n}")
        callee.expect(f"INCOMING 800{n}")
        callee.ask("ANSWER", "CONNECTED")
        caller.expect("CONNECTED")
    for n, caller, _ in pairs:
        caller.send(f"SAY {n:01020}\nHANGUP")
    for n, caller, callee in pairs:
        callee.expect(f"HEARD {n:01020}")
        callee.expect("ENDED")
        dial(callee, f"800{n}", f"s0/{n}")


@check
def check_long_queue(switch):
    """Thousands of emergency calls wait for eight desks. Each is served in turn or told why not."""
    emergency = "emergency 999" + "".join(f" s0 {n}" for n in range(100, 108))
    switch.load(plan_for_all_phones(lambda _: [], [emergency]))
    names = [(site, 100 + i) for site in range(1, SITES) for i in range(EXTENSIONS)]
    desks = [register(0, n) for n in range(100, 108)]
    callers = [register(*name) for name in names[:min(10_000, MAX_FILES // 2)]]

    for at, desk in enumerate(desks):
        dial(callers[at], "999", f"s0/{100 + at}")
        desk.send("ANSWER")
        callers[at].expect("CONNECTED")
    queue = callers[len(desks):]
    for caller in queue:
        caller.send("DIAL\nKEY 9\nKEY 9\nKEY 9")
        assert [caller.read() for _ in range(4)] == ["DIALTONE", "MORE", "MORE", "QUEUED"]

    for caller in queue[:100]:
        desks[0].send("HANGUP\nANSWER")
        caller.expect("RINGING s0/100")
        caller.expect("CONNECTED")
    for desk in desks[:4]:
        desk.close()
    admin = sign_in()
    for n in range(104, 108):
        admin.ask(f"DISCONNECT s0 {n}", "OK")
    for caller in queue[100:]:
        caller.expect("FAILED offline")


@check
def check_pasted_note(switch):
    """Lines that arrive in one go all reach a phone whose connection has room for them."""
    switch.load(TWO_SITES)
    caller, callee = connect_call(301)
    note = [f"{n:080}" for n in range(300)]
    caller.send("\n".join(f"SAY {line}" for line in note))
    for line in note:
        caller.expect("OK")
        callee.expect(f"HEARD {line}")


@check
def check_bursts(switch):
    """Both ends of several calls send lines of any length at once, and every line is heard."""
    switch.load(TWO_SITES)
    draw = random.Random(1)
    ends = [end for n in range(301, 305) for end in connect_call(n)]
    for _ in range(25):
        notes = [draw_note(draw) for _ in ends]
        for end, note in zip(ends, notes):
            end.send("\n".join(f"SAY {line}" for line in note))
        heard = [read_replies(end, len(note)) for end, note in zip(ends, notes)]
        for at, end in enumerate(ends):
            expected = [f"HEARD {line}" for line in notes[at ^ 1]]
            assert heard[at] + [end.read() for _ in expected[len(heard[at]):]] == expected


def read_replies(phone, count):
    """Expects that many OKs, and returns the messages that came among them."""
    heard = []
    for _ in range(count):
        while (line := phone.read()).startswith("HEARD "):
            heard.append(line)
        assert line == "OK", line
    return heard


def draw_note(draw):
    """Up to 48 KB, which is three times what the switch queues, but which any socket holds."""
    width = draw.choice([8, 80, 300, 1020])
    count = draw.randint(1, 48_000 // (width + 10))
    return [str(n).ljust(draw.randint(1, width), "x") for n in range(count)]


# ## Phones that are far behind


@check
def check_flooded_phone_is_obeyed(switch):
    """A phone that's behind on its reading can still talk, hang up and make another call."""
    switch.load(TWO_SITES)
    caller, callee, _ = back_up(301)
    other = register(1, 302)
    callee.send("SAY stop")
    caller.expect("HEARD stop")
    callee.send("HANGUP\nDIAL\nKEY 3\nKEY 0\nKEY 2")
    caller.expect("ENDED")
    other.expect("INCOMING 301")


@check
def check_unread_replies(switch):
    """A phone that doesn't read its replies is held up, and gets them all even once it's done."""
    switch.load(TWO_SITES)
    phone, sent = register(0, 301, buffer_size=4096), 0
    # With a tiny buffer this crawls, while TCP backs off from resending to the unread end.
    phone.socket.setsockopt(socket.SOL_SOCKET, socket.SO_SNDBUF, 256 << 10)
    line = b"HELLO".ljust(99) + b"\n"
    while select.select([], [phone.socket], [], 1)[1]:
        sent += phone.socket.send(line[sent % 100:])
        assert sent < 100_000_000, "the switch queues replies without a limit"
    phone.socket.shutdown(socket.SHUT_WR)
    assert phone.input.read() == "ERR bad_command\n" * (sent // 100)


@check
def check_endless_declines(switch):
    """Once a caller that isn't reading is backed up, declines add nothing to what it's sent."""
    site = "0" * 31  # A long name fills the caller's socket sooner.
    switch.load(f"emergency 999 s{site} 1\nsite s{site} 0\nextensions 1 2")
    desk, caller = register(site, 1), register(site, 2, buffer_size=4096)
    dial(caller, "999", f"s{site}/1")
    ring, ringing = f"EMERGENCY 999 s{site}/2\nINCOMING 2\n", f"RINGING s{site}/1"
    assert desk.input.read(len(ring)) == ring

    # That's all that the system and the switch may hold for the caller, and it's sent twice that.
    with open("/proc/sys/net/ipv4/tcp_wmem") as limits:
        room = (int(limits.read().split()[2]) + (128 << 10)) // len(f"{ringing}\n")
    replies = f"OK\n{ring}" * 100
    for _ in range(2 * room // 100):
        desk.send("\n".join(["HANGUP"] * 100))
        assert desk.input.read(len(replies)) == replies
    desk.ask("ANSWER", "CONNECTED")

    kept = 0
    while (line := caller.read()) == ringing:
        kept += 1
    assert line == "CONNECTED" and kept <= room, (line, kept)


@check
def check_held_back_keys(switch):
    """Keys that wait for longer than their time still count, and DISCONNECT discards them."""
    switch.load(TWO_SITES)
    admin, desk = sign_in(), register(0, 100)
    hider, hidden = register(1, 20), register(1, 202)
    noise = "?\n" * 50_000  # The replies are more than the phone's connection holds.
    _, phone, _ = back_up(301)
    phone.send(f"HANGUP\nDIAL\nKEY 2\nKEY 0\n{noise}KEY 2")
    time.sleep(4.5)
    while phone.read() != "WAITING":
        pass
    assert phone.input.read(16 * 50_000) == "ERR bad_command\n" * 50_000
    phone.expect("RINGING s1/202")
    hidden.expect("INCOMING 301")
    hider.ask("HANGUP", "OK")

    caller, phone, _ = back_up(302)
    phone.send(f"{noise}HANGUP\nDIAL\nKEY 9\nKEY 9\nKEY 9")
    time.sleep(0.3)
    admin.ask("DISCONNECT s1 302", "OK")
    register(1, 302).ask("HANGUP", "OK")
    caller.expect("ENDED")
    with contextlib.suppress(ConnectionResetError):  # A line that's partly sent forces a reset.
        assert "DIALTONE" not in phone.input.read()
    desk.ask("HANGUP", "OK")


@check
def check_backed_up_phone_leaves(switch):
    """A phone that stops sending is missed before it reads, and can still read all its lines."""
    switch.load(TWO_SITES)
    desk = register(0, 100)
    _, phone, unread = back_up(303)
    phone.send("HANGUP\nDIAL\nKEY 9\nKEY 9\nKEY 9")
    phone.socket.shutdown(socket.SHUT_WR)
    desk.socket.settimeout(20)
    for line in ["EMERGENCY 999 s1/303", "INCOMING 801303", "ENDED", "MISSED 999 s1/303 801303"]:
        desk.expect(line)
    successor = register(1, 303)
    lines = phone.input.read()
    assert lines.count("HEARD") == unread and lines.endswith("MORE\nRINGING s0/100\n")
    dial(desk, "801303", "s1/303")
    successor.expect("INCOMING 800100")


@check
def check_clean_endings(switch):
    """A phone that stops sending gets all that was queued for it, and a shutdown resets nobody."""
    switch.load(TWO_SITES)
    caller, callee = connect_call(301, callee_buffer_size=4096)
    accepted = flood(caller)
    callee.socket.shutdown(socket.SHUT_WR)
    time.sleep(0.3)
    assert callee.input.read() == f"HEARD {'x' * 1000}\n" * accepted
    caller.expect("ENDED")

    switch.shut_down()
    assert caller.input.read() == ""


def run(name):
    print(name, flush=True)
    with tempfile.TemporaryDirectory(dir=".") as folder:
        switch = Switch(folder)
        try:
            switch.start()
            CHECKS[name](switch)
        finally:
            switch.kill()


def take_port(ports):
    global PORT
    PORT = ports.get()


def main():
    """Two checks run at a time, on ports of their own, which keeps the script under a minute."""
    resource.setrlimit(resource.RLIMIT_NOFILE, (MAX_FILES, MAX_FILES))
    ports = multiprocessing.SimpleQueue()
    for port in [PORT, PORT + 2]:
        ports.put(port)
    with ProcessPoolExecutor(2, initializer=take_port, initargs=[ports]) as pool:
        list(pool.map(run, sys.argv[1:] or CHECKS))


if __name__ == "__main__":
    main()
