"""Starts the built server for a script, and calls it as the first administrator."""
import contextlib
import http.client
import json
import os
import subprocess
import time

TOKEN = "a token for this test alone"


def send(method, path, body=None):
    connection = http.client.HTTPConnection("127.0.0.1", int(os.environ["PORT"]), timeout=60)
    headers = {"Authorization": f"Bearer {TOKEN}", "Content-Type": "application/json"}
    text = None if body is None else json.dumps(body, separators=(",", ":"))
    connection.request(method, path, text, headers)
    reply = connection.getresponse()
    content = reply.read()
    connection.close()
    return reply.status, json.loads(content) if content.startswith(b"{") else None


def call(method, path, body=None):
    status, content = send(method, path, body)
    assert status < 300, (method, path, status, content)
    return content


def timed(method, path, body=None):
    start = time.time()
    content = call(method, path, body)
    print(f"{method} {path}: {time.time() - start:.2f} s", flush=True)
    return content


def pages(target):
    """Follows `next` to the end of a list, whose query has begun, and yields each page's items."""
    after = ""
    while after is not None:
        page = call("GET", f"{target}&after={after}")
        after = page.get("next")
        yield page["items"]


def run_sql(statements):
    """Returns what the last of them selects, as text."""
    command = ["psql", "-qAt", os.environ["DATABASE_URL"], "-c", statements]
    return subprocess.run(command, check=True, stdout=subprocess.PIPE, text=True).stdout


def wait_until_up():
    for _ in range(300):
        try:
            if send("GET", "/healthz")[0] == 200:
                return
        except OSError:
            pass
        time.sleep(0.1)
    raise SystemExit("the server didn't start")


@contextlib.contextmanager
def running(**settings):
    env = {**os.environ, "ADMIN_TOKEN": TOKEN, **settings}
    server = subprocess.Popen([os.environ["PROGRAM"]], env=env)
    try:
        wait_until_up()
        yield server
    finally:
        server.terminate()
        server.wait()
