"""Starts the built server and calls it, for the scripts in this folder.

`stet test --scripts` doesn't run this file, since it doesn't begin with #!.
"""
import contextlib
import http.client
import json
import os
import pathlib
import subprocess
import tarfile
import time

PASSWORD = "a-long-test-password"
connection = http.client.HTTPConnection("127.0.0.1", int(os.environ["PORT"]), timeout=30)


class Member:
    """Someone who has signed in as NAME@example.com."""

    def __init__(self, name):
        self.headers = {"content-type": "application/json", "origin": os.environ["URL"].rstrip("/")}
        self.call("account/sign_in", email=f"{name}@example.com", password=PASSWORD)

    def post(self, export, arguments, status=200, headers={}):
        """Returns the reply's headers, and its body as it was sent."""
        connection.request("POST", f"/_calls/{export}", json.dumps(arguments), self.headers | headers)
        reply = connection.getresponse()
        body = reply.read()
        assert reply.status == status, (export, reply.status, body)
        if cookies := reply.headers.get_all("set-cookie"):
            self.headers["cookie"] = "; ".join(cookie.split(";")[0] for cookie in cookies)
        return reply.headers, body

    def call(self, export, status=200, **arguments):
        _, body = self.post(export, arguments, status)
        return json.loads(body or "null")


def serving_new(folder):
    """Serves an empty exchange, whose one member is Member("admin")."""
    return serving(folder, ADMIN_EMAIL="admin@example.com", ADMIN_PASSWORD=PASSWORD)


def serving_saved(name):
    """Serves a copy of data/NAME.tar.gz. A second call serves that copy as it was left."""
    if not os.path.exists(name):
        os.mkdir(name, 0o700)
        with tarfile.open(pathlib.Path(__file__).parent / f"data/{name}.tar.gz") as saved:
            for file in saved:
                pathlib.Path(name, os.path.basename(file.name)).write_bytes(saved.extractfile(file).read())
    return serving(name, DATA_THERE="1")


@contextlib.contextmanager
def serving(folder, **settings):
    environment = os.environ | settings | {"DATA": folder}
    with open(f"{folder}.log", "a") as log:
        server = subprocess.Popen([os.environ["PROGRAM"]], env=environment, stderr=log)
    try:
        wait_for_server()
        yield
    finally:
        connection.close()
        server.terminate()
        server.wait()


def wait_for_server():
    for _ in range(300):
        try:
            return connection.connect()
        except ConnectionRefusedError:
            time.sleep(0.1)
    raise TimeoutError("the server didn't start")
