"""Runs the built server and calls it, for the scripts here and in slow/."""
import concurrent.futures, contextlib, http.client, json, os, subprocess, sys, tempfile, threading, time

PASSWORD = "a long password"
MAX_IDLE_SECONDS = 10  # The server closes a connection that's idle for long, so a call opens another.

_local = threading.local()
_server = None
_folder = None


@contextlib.contextmanager
def running_server():
    """Runs a new server in a temporary folder, and yields the administrator's token."""
    global _folder
    with tempfile.TemporaryDirectory() as _folder:
        try:
            _start()
            yield log_in("boss")
        except Exception:
            with open(f"{_folder}/server.log") as log:
                sys.stderr.writelines(log.readlines()[-20:])
            raise
        finally:
            _kill()


def _start():
    global _server
    settings = dict(os.environ, ADMIN_NAME="boss", ADMIN_PASSWORD=PASSWORD)
    with open(f"{_folder}/server.log", "a") as log:
        _server = subprocess.Popen([os.environ["PROGRAM"]], cwd=_folder, env=settings, stdout=subprocess.PIPE, stderr=log)
    assert _server.stdout.readline(), "the server didn't start"


def _kill():
    if _server:
        _server.kill()
        _server.wait()


def restart():
    _kill()
    timed("restart", _start)


def check_clean_stop():
    _server.terminate()
    assert _server.wait(30) == 0, "the server didn't stop cleanly"


def cpu_time():
    with open(f"/proc/{_server.pid}/stat") as stat:
        return sum(map(int, stat.read().rsplit(")")[-1].split()[11:13])) / os.sysconf("SC_CLK_TCK")


def timed(label, work):
    began = time.monotonic()
    result = work()
    print(f"{label}: {time.monotonic() - began:.2f} s", flush=True)
    return result


def in_parallel(work, items):
    with concurrent.futures.ThreadPoolExecutor(16) as pool:
        return list(pool.map(work, items))


def _connection():
    """Returns this thread's connection to the server that's running now."""
    now = time.monotonic()
    if getattr(_local, "server", None) is not _server or now - _local.used_at > MAX_IDLE_SECONDS:
        _local.server = _server
        _local.connection = http.client.HTTPConnection("127.0.0.1", int(os.environ["PORT"]))
    _local.used_at = now
    return _local.connection


def call(token, method, path, body=None, expect=range(200, 300)):
    headers = {"content-type": "application/json"}
    if token:
        headers["authorization"] = "Bearer " + token
    connection = _connection()
    connection.request(method, path, json.dumps(body or {}, ensure_ascii=False).encode(), headers)
    response = connection.getresponse()
    text = response.read()
    assert response.status in expect, (method, path, response.status, text)
    return json.loads(text) if text else None


def log_in(name):
    return call(None, "POST", "/login", {"name": name, "password": PASSWORD})["token"]


def invite(admin, name, status=201):
    return call(admin, "POST", "/people", {"name": name}, expect=[status])


def join(admin, name):
    call(None, "POST", "/join", {"code": invite(admin, name)["code"], "password": PASSWORD})
    return log_in(name)


def add_absent(admin, count):
    """Invites people who never log in, and returns their names."""
    names = [f"absent-{number}" for number in range(count)]
    for name in names:
        invite(admin, name)
    return names


def new_channel(admin, name, members, is_private=False):
    return call(admin, "POST", "/channels", {"name": name, "is_private": is_private, "members": members})["id"]


def post_thread(author, channel, topics, title="t", text="t", status=201):
    body = {"title": title, "topics": topics, "text": text}
    return call(author, "POST", f"/channels/{channel}/threads", body, expect=[status])


def new_thread(author, channel, topics, **contents):
    return post_thread(author, channel, topics, **contents)["id"]


def reply(author, thread, text="Noted", status=201):
    call(author, "POST", f"/threads/{thread}/replies", {"text": text}, expect=[status])


def _replay(admin, label, path, body, status):
    time.sleep(0.01)  # A period ends before the current millisecond.
    return timed(label, lambda: call(admin, "POST", path, body, expect=[status]))


def review(admin, label="review"):
    return _replay(admin, label, "/reviews", {}, 200)


def propose(admin, label, plan, status=201, **span):
    return _replay(admin, label, "/proposals", {"plan": plan, **span}, status)


def accept(admin, label, proposal):
    """Returns the proposal's parts, each with its new channel."""
    return timed(label, lambda: call(admin, "POST", f"/proposals/{proposal['id']}/accept"))["parts"]


def carry_out(admin, label, plan, **span):
    """Proposes a plan and accepts it, and returns the new channels' ids."""
    proposal = propose(admin, f"measuring {label}", plan, **span)
    return [part["channel"] for part in accept(admin, label, proposal)]
