"""Runs the built server for the scripts in this folder, and calls it."""
import collections
import contextlib
import csv
import http.client
import io
import json
import os
import resource
import subprocess
import threading
import time

PORT = int(os.environ["PORT"])
PASSWORD = "a long password"  # Every account has this one.

Reply = collections.namedtuple("Reply", "status headers text")


class Server:
    """It runs for the length of a `with` block."""

    def __enter__(self):
        self.start()
        return self

    def __exit__(self, *_):
        self.kill()

    def start(self):
        settings = {"ADMIN_NAME": "admin", "ADMIN_PASSWORD": PASSWORD, "TIME_ZONE": "UTC"}
        with open("server.log", "a") as log:
            self.process = subprocess.Popen(
                [os.environ["PROGRAM"]], env=os.environ | settings, stdout=subprocess.PIPE, stderr=log
            )
        assert self.process.stdout.readline(), "the server didn't start"

    def kill(self):
        self.process.kill()
        self.process.wait()

    def restart(self):
        self.kill()
        self.start()

    @contextlib.contextmanager
    def full_disk(self):
        """It may write nothing to a file meanwhile, which it takes for a full disk."""
        usual = resource.prlimit(self.process.pid, resource.RLIMIT_FSIZE)
        resource.prlimit(self.process.pid, resource.RLIMIT_FSIZE, (0, usual[1]))
        yield
        resource.prlimit(self.process.pid, resource.RLIMIT_FSIZE, usual)


def connect():
    return http.client.HTTPConnection("127.0.0.1", PORT, timeout=60)


this_thread = threading.local()


def call(caller, method, path, body=None, allowed=()):
    """`caller` is the headers that say who it is. A refusal fails the test, unless its status is `allowed`."""
    # A pool's thread keeps its connection for speed, but the main thread's could go stale.
    if threading.current_thread() is threading.main_thread() or not hasattr(this_thread, "connection"):
        this_thread.connection = connect()
    headers = caller | {"content-type": "application/json"}
    this_thread.connection.request(method, path, body and json.dumps(body), headers)
    response = this_thread.connection.getresponse()
    reply = Reply(response.status, response.headers, response.read().decode("utf-8-sig"))
    assert reply.status < 300 or reply.status in allowed, f"{method} {path}: {reply.status} {reply.text}"
    return reply


def get_json(caller, path):
    return json.loads(call(caller, "GET", path).text)


def log_in(name):
    reply = call({}, "POST", "/login", {"name": name, "password": PASSWORD})
    return {"cookie": reply.headers["set-cookie"].split(";")[0]}


def add_door(admin, name):
    key = json.loads(call(admin, "POST", "/doors", {"name": name}).text)["key"]
    return {"authorization": f"Bearer {key}"}


def today():
    return time.strftime("%Y-%m-%d", time.gmtime())


FIRST_DAY = today()


def read_record(caller):
    """Every row since the script began, with its cells by their headings."""
    days = sorted({FIRST_DAY, today()})  # Midnight may have passed.
    sheets = [call(caller, "GET", f"/record/{day}").text for day in days]
    return [row for sheet in sheets for row in csv.DictReader(io.StringIO(sheet))]
