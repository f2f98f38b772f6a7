#!/usr/bin/env python3
# Checks how long a player may leave their replies unread, on real sockets, where the system's
# buffers and time limits have a say too. It needs Linux, and takes over three minutes:
#
#     stet build && PROGRAM=tmp/main PORT=9000 slow/backlog.py
import os
import select
import socket
import subprocess
import time

PORT = int(os.environ["PORT"])

# How many times a guest sends `gardens`. The first's replies fit in the system's buffers, so that
# only the system can tell that they're unread.
BACKLOGS = [200, 500, 8000, 50000]

LAST_LINE_OF_MAPS = b"the match ends there\n"
WARNING = b"You have 30 seconds left.\nYour bid, 0 to 20?\n"
BIDS = b"Bids: eagle 3, lion 5. The lion pays 5 and steers.\n"
TAKEOVER = b"The lion ran out of time, and the gentle server takes that seat.\n"


def read(client, size):
    seen = bytearray()
    while len(seen) < size:
        more = client.recv(size - len(seen))
        assert more, f"the server hung up after: {seen[-200:]}"
        seen += more
    return bytes(seen)


def say(client, line, ending):
    client.sendall(f"{line}\n".encode())
    seen = b""
    while not seen.endswith(ending):
        seen += read(client, 1)
    return seen


# The host bids 3, and the guest stops reading.
def blocked_table(table, backlog):
    host, guest = (socket.create_connection(("127.0.0.1", PORT), timeout=10) for _ in range(2))
    say(host, "host eagle patio", f"'join {table}'.\n".encode())
    say(guest, f"join {table}", b"?\n")
    say(host, "3", b"Waiting for the lion.\n")
    say(guest, "", b"The eagle has bid.\nYour bid, 0 to 20?\n")
    maps = say(guest, "gardens", LAST_LINE_OF_MAPS)
    guest.sendall(b"gardens\n" * backlog)
    return host, guest, maps * backlog


def check_quiet_until(moment, tables):
    hosts = [host for host, _, _ in tables]
    told, _, _ = select.select(hosts, [], [], moment - time.monotonic())
    assert not told, f"a host was told: {told[0].recv(4096)}"


# Whether the server's end of this connection is still open.
def is_held(client):
    ends = f"0100007F:{PORT:04X} 0100007F:{client.getsockname()[1]:04X} 01"
    with open("/proc/net/tcp") as connections:
        return ends in connections.read()


command = [os.environ["PROGRAM"], "--listen", f"127.0.0.1:{PORT}"]
with subprocess.Popen(command, stdout=subprocess.PIPE) as server:
    try:
        assert server.stdout.readline(), "the server didn't start"
        start = time.monotonic()
        tables = [blocked_table(table, size) for table, size in enumerate(BACKLOGS * 2, 1)]
        all_blocked = time.monotonic()
        catching_up, staying_blocked = tables[: len(BACKLOGS)], tables[len(BACKLOGS) :]

        check_quiet_until(start + 100, tables)
        for host, guest, replies in catching_up:
            heard = read(guest, len(replies) + len(WARNING))
            assert heard.replace(WARNING, b"", 1) == replies, "the replies aren't all there"
            assert say(guest, "5", b"?\n").startswith(BIDS)
            assert read(host, len(BIDS)) == BIDS

        check_quiet_until(start + 119.9, staying_blocked)
        for host, _, _ in staying_blocked:
            assert read(host, len(TAKEOVER)) == TAKEOVER
        assert time.monotonic() < all_blocked + 121, "a host was kept waiting"

        time.sleep(all_blocked + 180 - time.monotonic())
        assert all(is_held(guest) for _, guest, _ in staying_blocked), "a guest was dropped early"
        while any(is_held(guest) for _, guest, _ in staying_blocked):
            assert time.monotonic() < start + 240, "a guest is still connected"
            time.sleep(1)
    finally:
        server.terminate()
