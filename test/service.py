"""What the scripts share: starting the built server, calling it, and reaching its database."""
import http.client
import json
import os
import shutil
import subprocess
import threading
import time
from datetime import datetime, timedelta, timezone

TOKEN = "the-admin-token-for-this-script"
START = datetime.now(timezone.utc).replace(microsecond=0)

local = threading.local()


def ago(hours):
    return (START - timedelta(hours=hours)).isoformat()


def call(method, path, body=None, refused_with=None):
    if not hasattr(local, "connection"):
        local.connection = http.client.HTTPConnection("127.0.0.1", os.environ["PORT"], timeout=630)
    headers = {"authorization": f"Bearer {TOKEN}", "content-type": "application/json"}
    local.connection.request(method, path, None if body is None else json.dumps(body), headers)
    reply = local.connection.getresponse()
    text = reply.read()
    is_expected = reply.status == refused_with if refused_with else reply.status < 300
    assert is_expected, (method, path, reply.status, text)
    return json.loads(text) if text else None


def wait_until_up():
    for _ in range(300):
        try:
            return call("GET", "/sites")
        except OSError:
            del local.connection
            time.sleep(0.1)
    raise SystemExit("the server didn't start")


def every_site():
    page = call("GET", "/sites")
    yield from page["items"]
    while page.get("next"):
        page = call("GET", f"/sites?after={page['next']}")
        yield from page["items"]


# Prints how long it took.
def change_grid(ids, **change):
    count, started = len(set(ids)), time.monotonic()
    assert call("POST", "/grid", {"site_ids": ids, **change}) == {"sites": count}
    print(f"{change} for {count} sites took {time.monotonic() - started:.1f} s")


# A script that calls run_sql begins with this.
def skip_without_psql():
    if not shutil.which("psql"):
        with open(os.environ["SKIP_FILE"], "w") as reason:
            reason.write("it needs psql")
        raise SystemExit(0)


def run_sql(statement):
    subprocess.run(["psql", os.environ["DATABASE_URL"], "-qc", statement], check=True)


def with_server(main):
    with open("server.log", "w") as log:
        environment = {**os.environ, "ADMIN_TOKEN": TOKEN}
        server = subprocess.Popen([os.environ["PROGRAM"]], env=environment, stdout=log, stderr=log)
        try:
            wait_until_up()
            main()
        finally:
            server.terminate()
            server.wait()
