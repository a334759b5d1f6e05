"""Starts the built server and calls it, for the scripts here and in slow/."""
import http.client, json, os, subprocess, threading, time

PASSWORD = "a long password"
local = threading.local()
server = None


def start():
    global server
    settings = dict(os.environ, ADMIN_NAME="boss", ADMIN_PASSWORD=PASSWORD)
    server = subprocess.Popen([os.environ["PROGRAM"]], env=settings, stdout=subprocess.PIPE, stderr=open("server.log", "a"))
    assert server.stdout.readline(), "the server didn't start"
    return server


def call(token, method, path, body=None, expect=range(200, 300)):
    if getattr(local, "server", None) is not server:
        local.server = server
        local.connection = http.client.HTTPConnection("127.0.0.1", int(os.environ["PORT"]))
    headers = {"content-type": "application/json"}
    if token:
        headers["authorization"] = "Bearer " + token
    local.connection.request(method, path, json.dumps(body or {}, ensure_ascii=False).encode(), headers)
    reply = local.connection.getresponse()
    text = reply.read()
    assert reply.status in expect, (method, path, reply.status, text)
    return json.loads(text) if text else None


def timed(label, work):
    began = time.monotonic()
    result = work()
    print(f"{label}: {time.monotonic() - began:.2f} s", flush=True)
    return result


def cpu_time():
    with open(f"/proc/{server.pid}/stat") as stat:
        return sum(map(int, stat.read().rsplit(")")[-1].split()[11:13])) / os.sysconf("SC_CLK_TCK")


def log_in(name):
    return call(None, "POST", "/login", {"name": name, "password": PASSWORD})["token"]


def join(admin, name):
    code = call(admin, "POST", "/people", {"name": name})["code"]
    call(None, "POST", "/join", {"code": code, "password": PASSWORD})
    return log_in(name)
