"""What the scripts share: the built server, calls to it, a dataset, and the largest chart."""
import contextlib
import json
import os
import subprocess
import time
import urllib.error
import urllib.request

TOKEN = "a token for the largest tables"

# README.md promises a few seconds. This leaves room for a slow machine.
MAX_SECONDS = 15


def call(method, path, body=None, expect=200, max_seconds=MAX_SECONDS):
    is_csv = isinstance(body, (str, bytes))
    data = body if is_csv or body is None else json.dumps(body)
    if isinstance(data, str):
        data = data.encode()
    headers = {
        "authorization": f"Bearer {TOKEN}",
        "content-type": "text/csv" if is_csv else "application/json",
    }
    request = urllib.request.Request(os.environ["URL"] + path, data, headers, method=method)
    started = time.monotonic()
    try:
        reply = urllib.request.urlopen(request, timeout=60)
    except urllib.error.HTTPError as refusal:
        reply = refusal
    text = reply.read()
    seconds = time.monotonic() - started
    print(f"{seconds:6.2f} s  {method} {path[:60]}")
    assert reply.status == expect, (reply.status, text[:500])
    assert seconds < max_seconds, "that holds up its core for too long"
    return json.loads(text) if text else None


def wait_until_up():
    for _ in range(300):
        try:
            return urllib.request.urlopen(os.environ["URL"] + "/healthz", timeout=5)
        except OSError:
            time.sleep(0.1)
    raise SystemExit("the server didn't start")


@contextlib.contextmanager
def running():
    server = subprocess.Popen([os.environ["PROGRAM"]], env={**os.environ, "ADMIN_TOKEN": TOKEN})
    try:
        wait_until_up()
        yield server
    finally:
        server.terminate()
        server.wait(30)


class Dataset:
    """Adds a dataset with that name, and makes the calls under its path."""

    def __init__(self, name):
        self.path = f"/datasets/{call('POST', '/datasets', {'name': name}, 201)['id']}"

    def upload(self, file, query="", expect=201):
        return call("POST", f"{self.path}/tables{query}", file, expect)

    def review(self, query=""):
        return call("GET", f"{self.path}/review{query}")


def as_csv(header, rows):
    return "\n".join(",".join(cells) for cells in [header, *rows])


def chart_on(table, columns, row_count):
    return {
        "title": "Everything",
        "table_id": table,
        "definition": {
            "kind": "bar",
            "series": columns,
            "annotations": [
                {"row": f"r{at % row_count}", "column": columns[0], "text": "{value}"}
                for at in range(row_count - 500, row_count)
            ],
            "claims": [{"row": "r0", "column": columns[-1], "is": "above_average"}] * 50,
        },
    }


def publish(table, **definition):
    definition = {"kind": "bar", "series": ["Rate"], **definition}
    body = {"title": "Out of work", "table_id": table, "definition": definition}
    chart = call("POST", "/charts", body, 201)["id"]
    call("POST", f"/charts/{chart}/publish", {"revision": 1})
    return chart
