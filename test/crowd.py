"""Many observers of one reading, for the scripts that load the server."""
import select
import socket

from coap import Client, Received

OBSERVERS_PER_HOST = 1000


class Crowd:
    """Registers all the observers that `hosts` addresses may have, from one port on each. Observer
    `n` has the query `query_of(n)`. `observers` has each one's socket and token."""

    def __init__(self, hosts, machine, reading, query_of):
        clients = [Client(10 + host, machine) for host in range(hosts)]
        self.clients = {client.socket: client for client in clients}
        self.observers = []
        for n in range(hosts * OBSERVERS_PER_HOST):
            client, token = clients[n % hosts], (n // hosts).to_bytes(8, "big")
            assert client.observe(reading, token, query_of(n)).has_observe
            self.observers.append((client.socket, token))

    def enlarge_buffers(self):
        for each in self.clients:
            each.setsockopt(socket.SOL_SOCKET, socket.SO_RCVBUF, 1 << 20)

    def answered_notices(self, timeout):
        """Waits for notices and answers the checks. Returns each notice with its observer."""
        heard = []
        for ready in select.select(self.clients, [], [], timeout)[0]:
            notice = Received(ready.recv(2048))
            self.clients[ready].acknowledge(notice)
            heard.append(((ready, notice.token), notice))
        return heard
