#!/usr/bin/env python3
"""Runs the built server on real sockets, with the largest ring and the longest names."""
import os
import socket
import subprocess
import time
from concurrent.futures import ThreadPoolExecutor
from contextlib import contextmanager

PROGRAM, PORT = os.environ["PROGRAM"], os.environ["PORT"]
NAME = "n" * 24


@contextmanager
def server(names, *classes):
    options = ["--port", PORT, "--ring", ",".join(names), "--warmup", "200ms", *classes]
    process = subprocess.Popen([PROGRAM, *options], stdout=subprocess.PIPE, text=True)
    try:
        assert process.stdout.readline() == f"listening on 127.0.0.1:{PORT}\n"
        yield
    finally:
        process.terminate()
        assert process.wait(10) == 0


def ask(request):
    with socket.socket(socket.AF_INET, socket.SOCK_DGRAM) as client:
        client.settimeout(20)
        client.sendto(f"1 {request}".encode(), ("127.0.0.1", int(PORT)))
        return client.recv(65536).decode()


def arm(order):
    began = time.monotonic()
    preview = ask(f"arm {order}")
    assert preview.startswith("ok 1 armed "), preview
    if order.split()[0] in ("recover", "preempt", "home"):
        took = time.monotonic() - began
        print(f"{order}: {len(preview)} bytes of preview in {took:.3f} s")
        assert took < 1, took
    return preview.split()[3], preview


def execute(ticket):
    deadline = time.monotonic() + 30
    while (reply := ask(f"execute {ticket}")) != f"ok 1 done {ticket}\n":
        assert reply.startswith(f"ok 1 running {ticket} ") and time.monotonic() < deadline, reply
        time.sleep(0.02)


def command(order):
    execute(arm(order)[0])


def the_longest_shuffle():
    with server([NAME] * 63 + ["spare"]):
        command("fail A32")
        _, preview = arm("recover")
        assert "\nservice 62 -> 63 of 63\n" in preview, preview
        assert preview.count("\ninterrupt ") == 15, preview


def the_widest_search():
    """Every channel is lost, and every amplifier is free to take one."""
    with server([NAME] * 64):
        for station in range(1, 65):
            command(f"fail A{station}")
            command(f"repair A{station}")
        ticket, preview = arm("recover")
        assert "\nservice 0 -> 64 of 64\n" in preview, preview
        execute(ticket)
        assert ask("status").count(" in-service\n") == 64
        assert ask("hardware").count(" powered") == 128
        assert "\nends antenna C64\n" in ask("trace C64")


def channels(stations):
    return ",".join(f"C{station}" for station in stations)


def the_widest_preemption():
    """Every channel may be left out: one is lost, and any of the rest may be given up."""
    others = channels(station for station in range(1, 65) if station != 32)
    with server([NAME] * 64, "--protected", "C32", "--preemptible", others):
        command("fail A32")
        _, preview = arm("preempt")
        assert "\nservice 63 -> 63 of 64\n" in preview, preview
        assert preview.count("\ninterrupt ") == preview.count("\ndark ") == 1, preview


def half_of_the_ring_is_given_up():
    odd, even = range(1, 65, 2), range(2, 65, 2)
    with server([NAME] * 64, "--protected", channels(odd), "--preemptible", channels(even)):
        assert ask("classes").count(" protected\n") == 32
        for station in odd:
            command(f"fail A{station}")
        _, preview = arm("preempt")
        assert "\nservice 32 -> 32 of 64\n" in preview, preview
        assert preview.count(" indefinitely\n") == preview.count(" preemptible\n") == 32, preview


def the_widest_search_with_classes():
    classes = ["--protected", channels(range(1, 65, 3)), "--preemptible", channels(range(2, 65, 3))]
    with server([NAME] * 64, *classes):
        for station in range(1, 65):
            command(f"fail A{station}")
            if station != 1:
                command(f"repair A{station}")
        _, preview = arm("recover")
        assert "\nservice 0 -> 63 of 64\n" in preview, preview
        assert preview.count(" preemptible\n") == 1, preview
        assert arm("preempt")[1].count("\ndark ") == 42


def the_longest_way_home():
    """A channel's signal goes all the way around both rings."""
    with server([NAME] * 64):
        first = ask("status")
        for order in ("mute C64", "off A64", "turn I64 up", "turn O64 up", "unmute C64"):
            command(order)
        assert ask("trace C64").count(" -> ") == 130
        ticket, preview = arm("home C64")
        assert "\nservice 63 -> 64 of 64\n" in preview, preview
        execute(ticket)
        assert ask("status") == first


def the_longest_way_in_the_way():
    """C1's signal passes every input switch to reach C64's."""
    with server([NAME] * 64):
        for station in (1, 64):
            command(f"mute C{station}")
            command(f"turn I{station} up")
        for station in (1, 64):
            command(f"unmute C{station}")
        assert ask("trace C1").count("\nI") == 64
        assert ask("arm home C64") == "error 1 switch-powered\npower I64 C1\n"


def half_of_the_ring_is_stranded():
    """Each lost channel takes a muted one's amplifier, and only one of those is cold."""
    with server([NAME] * 64):
        for station in range(1, 65, 2):
            command(f"fail A{station}")
            command(f"mute C{station + 1}")
        command("off A2")
        _, preview = arm("recover")
        assert "\nservice 0 -> 32 of 64\n" in preview, preview
        assert preview.count("\nstrand ") == 32, preview
        assert preview.split(" warm A2\n")[0].count(" unmute ") == 31, preview


def many_operators_share_one_recovery():
    with server([NAME, "spare"] * 32), ThreadPoolExecutor(20) as operators:
        command("fail A1")
        tickets = list(operators.map(lambda _: ask("arm recover").split()[3], range(200)))
        assert len(set(tickets)) == 1, tickets
        list(operators.map(execute, tickets))
        assert ask("status").count(" in-service\n") == 32


def bad_options_are_refused():
    for options in (
        ["--ring", ",".join(["a"] * 65)],
        ["--ring", "a b,c"],
        ["--warmup=-1s"],
        ["--protected", "C6"],
        ["--protected", "C16"],
        ["--protected", "Cobalt"],
        ["--protected", ""],
        ["--protected", "C3,"],
        ["--preemptible", "C1,C1"],
        ["--protected", "C3", "--preemptible", "C3"],
        ["--protected", "C3", "--protected", "C3"],
    ):
        ended = subprocess.run([PROGRAM, "--port", PORT, *options], capture_output=True, timeout=10)
        assert ended.returncode == 2, ended


the_longest_shuffle()
the_widest_search()
the_widest_preemption()
half_of_the_ring_is_given_up()
the_widest_search_with_classes()
the_longest_way_home()
the_longest_way_in_the_way()
half_of_the_ring_is_stranded()
many_operators_share_one_recovery()
bad_options_are_refused()
