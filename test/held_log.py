#!/usr/bin/env python3
"""Holds up the log of the built program, $PROGRAM, with a real pipe, while a late failure arrives.

The program may request W3 before it has read the chatter that fills the pipe. Such a try shows
nothing, so there are several, with different gaps before that chatter.
"""
import os
import select
import socket
import subprocess
import time
from concurrent.futures import ThreadPoolExecutor

OPTIONS = "--inject-timeout 5s --result-timeout 2s --retry-delay 500ms --outage-timeout 5s"
CHATTER = b"TRACE 1 0.0123456\n"


def hold_up(number, gap, backlog):
    with socket.create_server(("127.0.0.1", 0)) as listener:
        listener.settimeout(30)
        address = f"127.0.0.1:{listener.getsockname()[1]}"
        command = [os.environ["PROGRAM"], "batch.csv", "--instrument", address]
        command += ["--report", f"report{number}.csv", *OPTIONS.split()]
        with subprocess.Popen(command, stdout=subprocess.PIPE, stderr=subprocess.PIPE) as program:
            try:
                with listener.accept()[0] as connection:
                    return play(connection, program, gap, backlog)
            finally:
                program.kill()


def play(connection, program, gap, backlog):
    """Returns whether the log was held up in time. A backlog of None stands for a signal."""
    connection.settimeout(30)
    connection.setsockopt(socket.IPPROTO_TCP, socket.TCP_NODELAY, 1)
    commands = connection.makefile("rb", buffering=0)
    for vial, reading in [("S1", 10), ("W1", 3), ("S2", None), ("S2", 10), ("W2", 3)]:
        _, injection, asked = commands.readline().decode().split()
        assert asked == vial, f"expected {vial}, but got {asked}"
        result = "" if reading is None else f"RESULT {injection} {reading}\n"
        connection.sendall(f"INJECTED {injection}\n{result}".encode())
        if reading is None:
            overdue = injection

    time.sleep(gap)
    connection.sendall(CHATTER * 3000)
    if select.select([connection], [], [], 0.5)[0]:
        return False

    if backlog is None:
        program.terminate()
        expected = "the run was interrupted: 1 valid, 1 unverified, 2 passed, 2 not_run\n", -15
    else:
        connection.sendall(CHATTER * backlog + f"RESULT {overdue} 12\n".encode())
        expected = "standard S2 failed: 2 invalid, 1 passed, 1 failed, 2 not_run\n", 1

    time.sleep(2)
    found = program.communicate(timeout=30)[0].decode(), program.returncode
    assert found == expected, found
    return True


with open("batch.csv", "w") as batch:
    batch.write("vial,kind,name,expected,tolerance\n")
    for vial in "S1 W1 S2 W2 W3 S3".split():
        batch.write(f"{vial},standard,,10,5%\n" if vial[0] == "S" else f"{vial},sample,,,\n")

# The longer backlog is over a megabyte.
tries = [(gap / 1e6, backlog) for gap in (0, 100, 300, 1000) for backlog in (0, 80_000, None)]
with ThreadPoolExecutor(len(tries)) as pool:
    shown = list(pool.map(lambda at: hold_up(at, *tries[at]), range(len(tries))))

print(f"{sum(shown)} of {len(tries)} tries held up the log in time")
if not any(shown):
    with open(os.environ["SKIP_FILE"], "w") as reason:
        reason.write("W3 was always requested before the log was held up")
