"""Starts the built program and calls it, for the scripts beside this file."""
import contextlib
import http.client
import json
import os
import subprocess
import sys
import time
from fractions import Fraction

ADMIN_TOKEN = "the-admin-token-for-scripts"
PORT = int(os.environ["PORT"])

if hasattr(sys, "set_int_max_str_digits"):
    sys.set_int_max_str_digits(0)


class Client:
    def __init__(self, token, port=PORT):
        self.token = token
        self.connection = http.client.HTTPConnection("127.0.0.1", port, timeout=120)

    def send(self, method, path, body=None):
        headers = {"authorization": f"Bearer {self.token}", "content-type": "application/json"}
        self.connection.request(method, path, None if body is None else json.dumps(body), headers)
        reply = self.connection.getresponse()
        return reply.status, reply.read()

    def call(self, method, path, body=None):
        status, reply = self.send(method, path, body)
        return status, json.loads(reply or "null")

    def must(self, method, path, body=None):
        status, reply = self.call(method, path, body)
        assert status < 300, (method, path, status, reply)
        return reply

    def add(self, path, **body):
        return self.must("POST", path, body)["id"]


@contextlib.contextmanager
def running(port=PORT):
    settings = {**os.environ, "PORT": str(port), "ADMIN_TOKEN": ADMIN_TOKEN}
    with open(f"server-{port}.log", "a") as log:
        server = subprocess.Popen([os.environ["PROGRAM"]], env=settings, stderr=log)
    try:
        wait_until_ready(server, port)
        yield server
    finally:
        server.kill()
        server.wait()


def wait_until_ready(server, port):
    for _ in range(600):
        assert server.poll() is None, open(f"server-{port}.log").read()
        with contextlib.suppress(OSError):
            if Client(ADMIN_TOKEN, port).call("GET", "/threshold")[0] == 200:
                return
        time.sleep(0.1)
    raise TimeoutError("the server didn't start")


def new_account(role):
    admin = Client(ADMIN_TOKEN)
    account = admin.add("/accounts", name=role, role=role)
    return Client(admin.must("POST", f"/accounts/{account}/token")["token"])


def new_analyst():
    return new_account("analyst")


def sql(statements):
    command = ["psql", "-XAtq", "-v", "ON_ERROR_STOP=1", os.environ["DATABASE_URL"]]
    return subprocess.check_output(command, input=statements, text=True)


def skip(reason):
    with open(os.environ["SKIP_FILE"], "w") as file:
        file.write(reason)
    sys.exit(0)


def exact(portion):
    return Fraction(portion["fraction"])


def disclosed_ids(report):
    return [entry["person"]["id"] for entry in report["disclose"]]
