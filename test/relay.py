"""Stands between the server and its database, so that a script can watch or delay what they say."""
import os
import socket
import threading
from urllib.parse import urlsplit

database = urlsplit(os.environ["DATABASE_URL"])


def pass_on(source, sink, see):
    sink.setsockopt(socket.IPPROTO_TCP, socket.TCP_NODELAY, 1)
    try:
        while piece := source.recv(65536):
            see(piece)
            sink.sendall(piece)
    except OSError:
        pass
    sink.close()


def accept(listener, on_request, on_reply):
    while True:
        server, _ = listener.accept()
        postgres = socket.create_connection((database.hostname, database.port))
        for ends in [(server, postgres, on_request), (postgres, server, on_reply)]:
            threading.Thread(target=pass_on, args=ends, daemon=True).start()


def start(on_request=lambda _: None, on_reply=lambda _: None):
    """Returns the URL to give the server. Each function sees some bytes before they're sent on."""
    listener = socket.create_server(("127.0.0.1", 0))
    threading.Thread(target=accept, args=[listener, on_request, on_reply], daemon=True).start()
    login = database.netloc.rpartition("@")[0]
    return database._replace(netloc=f"{login}@127.0.0.1:{listener.getsockname()[1]}").geturl()
