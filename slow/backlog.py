#!/usr/bin/env python3
# Checks how long a player may leave their replies unread, on real sockets, where the system's
# buffers and time limits have a say too. It needs Linux, and takes over three minutes:
#
#     stet build && PROGRAM=tmp/main PORT=9000 slow/backlog.py
import select
import time

from harness import TAKEOVER, WARNING, is_open, let_host_bid, running_server, say, start_match

# How many times a guest sends `gardens`. The first's replies fit in the system's buffers, so that
# only the system can tell that they're unread.
BACKLOGS = [200, 500, 8000, 50000]

LAST_LINE_OF_MAPS = b"the match ends there\n"
BIDS = b"Bids: eagle 3, lion 5. The lion pays 5 and steers.\n"


def read(client, size):
    seen = bytearray()
    while len(seen) < size:
        more = client.recv(size - len(seen))
        assert more, f"the server hung up after: {seen[-200:]}"
        seen += more
    return bytes(seen)


# The host bids 3, and the guest stops reading.
def blocked_table(number, backlog):
    table = start_match(number, "patio")
    let_host_bid(table, 3)
    maps = say(table.guest, "gardens", LAST_LINE_OF_MAPS)
    table.guest.sendall(b"gardens\n" * backlog)
    return table.host, table.guest, maps * backlog


def check_quiet_until(moment, tables):
    hosts = [host for host, _, _ in tables]
    told, _, _ = select.select(hosts, [], [], moment - time.monotonic())
    assert not told, f"a host was told: {told[0].recv(4096)}"


with running_server():
    start = time.monotonic()
    tables = [blocked_table(number, size) for number, size in enumerate(BACKLOGS * 2, 1)]
    all_blocked = time.monotonic()
    catching_up, staying_blocked = tables[: len(BACKLOGS)], tables[len(BACKLOGS) :]

    check_quiet_until(start + 100, tables)
    for host, guest, replies in catching_up:
        heard = read(guest, len(replies) + len(WARNING))
        assert heard.replace(WARNING, b"", 1) == replies, "the replies aren't all there"
        assert say(guest, "5", b"?\n").startswith(BIDS)
        assert read(host, len(BIDS)) == BIDS

    check_quiet_until(start + 119.9, staying_blocked)
    for host, _, _ in staying_blocked:
        assert read(host, len(TAKEOVER)) == TAKEOVER
    assert time.monotonic() < all_blocked + 121, "a host was kept waiting"

    time.sleep(all_blocked + 180 - time.monotonic())
    assert all(is_open(guest) for _, guest, _ in staying_blocked), "a guest was dropped early"
    while any(is_open(guest) for _, guest, _ in staying_blocked):
        assert time.monotonic() < start + 240, "a guest is still connected"
        time.sleep(1)
