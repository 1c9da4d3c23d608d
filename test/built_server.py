"""Starts the built server for a script, and calls it as the admin, or as someone they invite."""
import contextlib
import http.client
import json
import os
import re
import subprocess
import time

ADMIN = {"email": "admin@example.com", "password": "a long enough password"}
headers = {"content-type": "application/json", "origin": os.environ["URL"]}
slowest = {}


def call(export, **arguments):
    start = time.monotonic()
    connection = http.client.HTTPConnection("127.0.0.1", int(os.environ["PORT"]), timeout=60)
    connection.request("POST", f"/_calls/{export}", json.dumps(arguments), headers)
    reply = connection.getresponse()
    body = reply.read()
    connection.close()
    assert reply.status == 200, (export, reply.status, body)
    if cookie := reply.getheader("set-cookie"):
        headers["cookie"] = cookie.split(";")[0]
    slowest[export] = max(slowest.get(export, 0), time.monotonic() - start)
    return json.loads(body)


def sign_in():
    for _ in range(300):
        try:
            return call("account/sign_in", **ADMIN)
        except ConnectionError:
            time.sleep(0.1)
    raise SystemExit("The server didn't start.")


def mailed_code(email):
    for _ in range(300):
        with open("server.log") as log:
            if found := re.search(re.escape(email) + r".*?/reset\S*?#([\w.-]+)", log.read(), re.S):
                return found[1]
        time.sleep(0.1)
    raise SystemExit(f"{email} got no mail.")


@contextlib.contextmanager
def seated(kind, party_id):
    """Invites someone for a farm or a buyer, and makes the calls inside as them."""
    login = {"email": f"{party_id}@example.com", "password": ADMIN["password"]}
    call("people/invite_to", seat={kind: party_id}, name="Someone", email=login["email"])
    admin = headers.pop("cookie")
    call("reset/set_password", code=mailed_code(login["email"]), password=login["password"])
    call("account/sign_in", **login)
    yield
    headers["cookie"] = admin


@contextlib.contextmanager
def running():
    settings = {"ADMIN_EMAIL": ADMIN["email"], "ADMIN_PASSWORD": ADMIN["password"], "SMTP": "log"}
    with open("server.log", "w") as log:
        server = subprocess.Popen([os.environ["PROGRAM"]], env=os.environ | settings, stderr=log)
    try:
        sign_in()
        yield
    finally:
        server.terminate()
        server.wait()
