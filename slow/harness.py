# What the scripts in this folder share. Each is run with the built program's path in PROGRAM and a
# free port in PORT.
import collections
import contextlib
import os
import socket
import subprocess
import time

PORT = int(os.environ["PORT"])

WARNING = b"You have 30 seconds left.\nYour bid, 0 to 20?\n"
OUT_OF_TIME = b"You ran out of time, and leave the table.\n"
TAKEOVER = b"The lion ran out of time, and the gentle server takes that seat.\n"

# How /proc/net/tcp writes the state of a connection that neither end has begun to close.
ESTABLISHED = "01"

# `joined` is just before the match's clock started.
Table = collections.namedtuple("Table", "host guest joined")


@contextlib.contextmanager
def running_server():
    command = [os.environ["PROGRAM"], "--listen", f"127.0.0.1:{PORT}"]
    with subprocess.Popen(command, stdout=subprocess.PIPE) as server:
        try:
            assert server.stdout.readline(), "the server didn't start"
            yield
        finally:
            server.kill()  # A flooded server takes seconds to shut down, and no script checks that.


def connect():
    return socket.create_connection(("127.0.0.1", PORT), timeout=10)


# Sends a line, and returns what arrives until that ends with `ending`. With no ending, it reads
# nothing.
def say(client, line, ending=b""):
    client.sendall(f"{line}\n".encode())
    seen = b""
    while not seen.endswith(ending):
        more = client.recv(65536)
        assert more, f"the server hung up after: {seen}"
        seen += more
    return seen


# The host is the eagle. `number` is the one that the server will give the table.
def start_match(number, garden):
    host, guest = connect(), connect()
    say(host, f"host eagle {garden}", f"'join {number}'.\n".encode())
    joined = time.monotonic()
    say(guest, f"join {number}", b"Your bid, 0 to 20?\n")
    return Table(host, guest, joined)


# Afterward, both players have read all that they've been sent.
def let_host_bid(table, amount):
    say(table.host, amount, b"Waiting for the lion.\n")
    say(table.guest, "", b"The eagle has bid.\nYour bid, 0 to 20?\n")


# The state of the server's end of this connection, or None if the system has forgotten it.
def server_state(client):
    ends = [f"0100007F:{PORT:04X}", f"0100007F:{client.getsockname()[1]:04X}"]
    with open("/proc/net/tcp") as connections:
        return next((row[3] for row in map(str.split, connections) if row[1:3] == ends), None)


# An end that the server has closed can linger in another state, while the system tries to deliver
# what's left. So a connection may be neither open nor gone.
def is_open(client):
    return server_state(client) == ESTABLISHED


def is_gone(client):
    return server_state(client) is None
