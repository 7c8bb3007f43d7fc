"""What the scripts share: starting the built server, and calling it."""
import http.client
import json
import os
import subprocess
import threading
import time

TOKEN = "the-admin-token-for-this-script"

local = threading.local()


def call(method, path, body=None, refused_with=None):
    if not hasattr(local, "connection"):
        local.connection = http.client.HTTPConnection("127.0.0.1", os.environ["PORT"], timeout=630)
    headers = {"authorization": f"Bearer {TOKEN}", "content-type": "application/json"}
    local.connection.request(method, path, None if body is None else json.dumps(body), headers)
    reply = local.connection.getresponse()
    text = reply.read()
    is_expected = reply.status == refused_with if refused_with else reply.status < 300
    assert is_expected, (method, path, reply.status, text)
    return json.loads(text) if text else None


def wait_until_up():
    for _ in range(300):
        try:
            return call("GET", "/sites")
        except OSError:
            del local.connection
            time.sleep(0.1)
    raise SystemExit("the server didn't start")


def every_site():
    page = call("GET", "/sites")
    yield from page["items"]
    while page.get("next"):
        page = call("GET", f"/sites?after={page['next']}")
        yield from page["items"]


def with_server(main):
    with open("server.log", "w") as log:
        environment = {**os.environ, "ADMIN_TOKEN": TOKEN}
        server = subprocess.Popen([os.environ["PROGRAM"]], env=environment, stdout=log, stderr=log)
        try:
            wait_until_up()
            main()
        finally:
            server.terminate()
            server.wait()
