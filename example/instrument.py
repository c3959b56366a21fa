"""A pretend instrument, for trying the supervisor. It serves one connection, and then exits.

usage: instrument.py PORT BATCH [VIAL=OUTCOME[,OUTCOME...]]...

An outcome is a reading, `fault` or `lost`, and each injection of that vial uses up one. Otherwise a
check reads what the batch expects, and a sample reads 2.5. It prints the vials that it's asked for.
"""
import csv
import socket
import sys
import threading

ANALYSIS_SECONDS = 0.2


def serve(connection, good_readings, outcomes):
    def send(line):
        try:
            connection.sendall(f"{line}\n".encode())
        except OSError:
            pass  # The supervisor has gone, so there's nobody to tell.

    for command in connection.makefile():
        _, injection, vial = command.split()
        print(vial, flush=True)
        outcome = outcomes[vial].pop(0) if outcomes.get(vial) else good_readings[vial]
        if outcome == "fault":
            send(f"FAULT {injection} needle blocked")
            continue

        send(f"INJECTED {injection}")
        if outcome != "lost":
            threading.Timer(ANALYSIS_SECONDS, send, [f"RESULT {injection} {outcome}"]).start()


def main(port, batch, *plans):
    with open(batch, newline="") as file:
        good_readings = {
            row["vial"]: "2.5" if row["kind"] == "sample" else row["expected"] or "0"
            for row in csv.DictReader(file)
        }
    outcomes = {vial: plan.split(",") for vial, plan in (each.split("=") for each in plans)}

    with socket.create_server(("127.0.0.1", int(port))) as listener:
        print("listening", flush=True)
        listener.settimeout(60)
        connection, _ = listener.accept()
        try:
            serve(connection, good_readings, outcomes)
        except ConnectionResetError:
            pass  # An interrupted supervisor ends the connection this way.


if __name__ == "__main__":
    main(*sys.argv[1:])
