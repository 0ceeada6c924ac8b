"""A client for the scripts that run the built server. It shares no code with the server."""
import contextlib
import os
import select
import signal
import socket
import subprocess

CON, NON, ACK, RST = range(4)
GET, PUT, DELETE = 1, 3, 4
OBSERVE, URI_PATH, URI_QUERY = 6, 11, 15
CREATED, DELETED, CHANGED, CONTENT, FORBIDDEN = 0x41, 0x42, 0x44, 0x45, 0x83
KEYS = {"red": "0123456789abcdef0123", "blue": "3210fedcba9876543210"}
SERVER = ("127.0.0.1", int(os.environ["PORT"]))
LISTEN = ["--listen", "%s:%d" % SERVER]


def encode(kind, code, message_id, token=b"", options=(), payload=b""):
    data = bytes([0x40 | kind << 4 | len(token), code]) + message_id.to_bytes(2, "big") + token
    previous = 0
    for number, value in options:
        data += bytes([(number - previous) << 4 | min(len(value), 13)])
        data += (bytes([len(value) - 13]) if len(value) >= 13 else b"") + value
        previous = number
    return data + (b"\xff" + payload if payload else b"")


class Received:
    def __init__(self, data):
        self.kind, self.code = data[0] >> 4 & 3, data[1]
        self.id = int.from_bytes(data[2:4], "big")
        at = 4 + (data[0] & 15)
        self.token = data[4:at]
        self.has_observe = at < len(data) and data[at] >> 4 == OBSERVE
        while at < len(data) and data[at] != 0xFF:
            at += 1 + (data[at] & 15)  # The server's options are all short.
        self.payload = data[at + 1 :]


class Client:
    """A port on 127.0.0.`host`, which asks about one machine's readings and has that one's key."""

    def __init__(self, host, machine="red"):
        self.machine, self.key = machine, f"key={KEYS[machine]}"
        self.socket = socket.socket(socket.AF_INET, socket.SOCK_DGRAM)
        self.socket.bind((f"127.0.0.{host}", 0))
        self.socket.connect(SERVER)
        self.next_id = 0

    def receive(self, timeout):
        if select.select([self.socket], [], [], timeout)[0]:
            return Received(self.socket.recv(2048))

    def options(self, reading, query):
        path = [(URI_PATH, part.encode()) for part in ("machines", self.machine, reading) if part]
        return path + [(URI_QUERY, part.encode()) for part in query]

    def ask(self, method, options, token=b"", payload=b""):
        """Sends a confirmable request until it's answered. Any notices meanwhile are dropped."""
        self.next_id += 1
        for _ in range(5):
            self.socket.send(encode(CON, method, self.next_id, token, options, payload))
            while reply := self.receive(3):
                if reply.kind == ACK and reply.id == self.next_id:
                    return reply
        raise AssertionError("no reply")

    def read(self, reading):
        return self.ask(GET, self.options(reading, [])).payload

    def observe(self, reading, token, query=()):
        return self.ask(GET, [(OBSERVE, b"")] + self.options(reading, query), token)

    def write(self, reading, value, ttl=None):
        query = [self.key] + ([f"ttl={ttl}"] if ttl else [])
        return self.ask(PUT, self.options(reading, query), payload=value).code

    def sign_off(self):
        return self.ask(DELETE, self.options("", [self.key])).code

    def acknowledge(self, notice):
        if notice.kind == CON:
            self.socket.send(encode(ACK, 0, notice.id))


def start_server(keys, arguments, stderr=None):
    """`keys` is the value of MACHINE_KEYS, or None to leave that unset."""
    env = {name: value for name, value in os.environ.items() if name != "MACHINE_KEYS"}
    if keys is not None:
        env["MACHINE_KEYS"] = keys
    command = [os.environ["PROGRAM"], *arguments]
    return subprocess.Popen(command, env=env, stdout=subprocess.PIPE, stderr=stderr)


@contextlib.contextmanager
def running_server():
    server = start_server(",".join(":".join(pair) for pair in KEYS.items()), LISTEN)
    try:
        assert server.stdout.readline().startswith(b"listening on")
        yield server
        server.send_signal(signal.SIGTERM)
        assert server.wait(10) == 0
    finally:
        server.kill()
