#!/usr/bin/env python3
# Checks that the clock keeps time when thousands of matches stall at once, while thousands of other
# players flood the server with lines. It needs 14,000 file descriptors, and takes over two minutes:
#
#     stet build && PROGRAM=tmp/main PORT=9000 slow/stall.py
import contextlib
import resource
import selectors
import threading
import time

from harness import OUT_OF_TIME, TAKEOVER, WARNING
from harness import connect, let_host_bid, running_server, start_match

TABLE_COUNT = 5000
FLOODER_COUNT = 3000
SLACK_SECONDS = 1

# What each staller has to be sent, and how many seconds after they joined.
EXPECTED = [(WARNING, 90), (OUT_OF_TIME, 120)]


# The host bids, and the guest never does.
def stalled_table(number):
    table = start_match(number, "maze")
    let_host_bid(table, 5)
    return table


# Blank lines get no reply, so these keep the server busy without reading anything.
def flood(flooders, stop):
    for flooder in flooders:
        flooder.setblocking(False)
    while not stop.wait(0.5):
        for flooder in flooders:
            with contextlib.suppress(BlockingIOError):
                flooder.send(b"\n" * 4096)


# Returns how many seconds late the latest message was.
def watch(tables):
    selector, latest = selectors.DefaultSelector(), 0
    for _, guest, joined in tables:
        selector.register(guest, selectors.EVENT_READ, (joined, list(EXPECTED)))
    while selector.get_map():
        ready = selector.select(timeout=100)
        assert ready, "the clock has stopped"
        for key, _ in ready:
            joined, expected = key.data
            text, due = expected.pop(0)
            assert key.fileobj.recv(4096) == text
            lateness = time.monotonic() - joined - due
            assert 0 <= lateness < SLACK_SECONDS, f"{text} was {lateness:.3f} s late"
            latest = max(latest, lateness)
            if not expected:
                selector.unregister(key.fileobj)
    return latest


_, most_files = resource.getrlimit(resource.RLIMIT_NOFILE)
resource.setrlimit(resource.RLIMIT_NOFILE, (most_files, most_files))
with running_server():
    tables = [stalled_table(number) for number in range(1, TABLE_COUNT + 1)]
    flooders = [connect() for _ in range(FLOODER_COUNT)]
    stop = threading.Event()
    threading.Thread(target=flood, args=[flooders, stop]).start()
    try:
        print(f"the latest message was {watch(tables):.3f} s late")
        for table in tables:
            assert table.host.recv(4096).startswith(TAKEOVER)
    finally:
        stop.set()
