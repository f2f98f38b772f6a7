#!/usr/bin/env python3
# Checks that the clock keeps time when thousands of matches stall at once, while thousands of other
# players flood the server with lines. It needs 14,000 file descriptors, and takes over two minutes:
#
#     stet build && PROGRAM=tmp/main PORT=9000 slow/stall.py
import contextlib
import os
import resource
import selectors
import socket
import subprocess
import threading
import time

PORT = int(os.environ["PORT"])
TABLE_COUNT = 5000
FLOODER_COUNT = 3000
SLACK_SECONDS = 1

# What each staller has to be sent, and how many seconds after they joined.
EXPECTED = [
    (b"You have 30 seconds left.\nYour bid, 0 to 20?\n", 90),
    (b"You ran out of time, and leave the table.\n", 120),
]


def connect():
    return socket.create_connection(("127.0.0.1", PORT), timeout=10)


def say(client, line, ending):
    client.sendall(f"{line}\n".encode())
    seen = b""
    while not seen.endswith(ending.encode()):
        more = client.recv(65536)
        assert more, f"the server hung up after: {seen}"
        seen += more


# The host bids, and the guest never does.
def stalled_table(table):
    host, guest = connect(), connect()
    say(host, "host eagle maze", f"'join {table}'.\n")
    joined = time.monotonic()
    say(guest, f"join {table}", "?\n")
    say(host, "5", "Waiting for the lion.\n")
    say(guest, "", "The eagle has bid.\nYour bid, 0 to 20?\n")
    return host, guest, joined


# Blank lines get no reply, so these keep the server busy without reading anything.
def flood(flooders, stop):
    for flooder in flooders:
        flooder.setblocking(False)
    while not stop.wait(0.5):
        for flooder in flooders:
            with contextlib.suppress(BlockingIOError):
                flooder.send(b"\n" * 4096)


# Returns how many seconds late the latest message was.
def watch(tables):
    selector, latest = selectors.DefaultSelector(), 0
    for _, guest, joined in tables:
        selector.register(guest, selectors.EVENT_READ, (joined, list(EXPECTED)))
    while selector.get_map():
        ready = selector.select(timeout=100)
        assert ready, "the clock has stopped"
        for key, _ in ready:
            joined, expected = key.data
            text, due = expected.pop(0)
            assert key.fileobj.recv(4096) == text
            lateness = time.monotonic() - joined - due
            assert 0 <= lateness < SLACK_SECONDS, f"{text} was {lateness:.3f} s late"
            latest = max(latest, lateness)
            if not expected:
                selector.unregister(key.fileobj)
    return latest


_, most_files = resource.getrlimit(resource.RLIMIT_NOFILE)
resource.setrlimit(resource.RLIMIT_NOFILE, (most_files, most_files))
command = [os.environ["PROGRAM"], "--listen", f"127.0.0.1:{PORT}"]
with subprocess.Popen(command, stdout=subprocess.PIPE) as server:
    stop = threading.Event()
    try:
        assert server.stdout.readline(), "the server didn't start"
        tables = [stalled_table(table) for table in range(1, TABLE_COUNT + 1)]
        flooders = [connect() for _ in range(FLOODER_COUNT)]
        threading.Thread(target=flood, args=[flooders, stop]).start()
        print(f"the latest message was {watch(tables):.3f} s late")
        for host, _, _ in tables:
            assert host.recv(4096).startswith(b"The lion ran out of time, and the gentle server")
    finally:
        stop.set()
        server.kill()
