#!/usr/bin/env python3
"""Runs large updates of a whole dataset through the built server."""
from served import MAX_SECONDS, Dataset, as_csv, call, chart_on, running

# README.md gives a call 10 seconds, and then it finishes the chart that it's on.
MAX_CALL_SECONDS = 10 + MAX_SECONDS


def prepare(row_count, column_count, table_count, charts_per_table):
    """Leaves the largest charts on older tables, and returns their update's path and body."""
    name = f"{table_count} tables of {row_count} by {column_count}"
    dataset = Dataset(name)
    names = [f"column {at}" for at in range(1, column_count)]
    rows = [[f"r{at}", *(f"{at * n % 9973}.25" for n in range(1, column_count))] for at in range(row_count)]
    rows[0][-1] = "10000"

    file, charts = as_csv(["key", *names], rows), []
    for _ in range(table_count):
        old = dataset.upload(file)["id"]
        for _ in range(charts_per_table):
            chart = call("POST", "/charts", chart_on(old, names, row_count), 201)
            charts.append({"id": chart["id"], "revision": 1})
    new = dataset.upload(as_csv(["key", *names], reversed(rows)))["id"]
    return f"{dataset.path}/update", {"table_id": new, "charts": charts}


def moved(charts):
    return [{"id": chart["id"], "revision": 2} for chart in charts]


def in_one_call(path, body):
    reply = call("POST", path, body)
    assert reply == {"table_id": body["table_id"], "updated": moved(body["charts"]), "left": []}


def in_turns(path, body):
    """How many charts a call gets through depends on the machine, but it's never none."""
    while waiting := body["charts"]:
        reply = call("POST", path, body, max_seconds=MAX_CALL_SECONDS)
        count = len(reply["updated"])
        print(f"{count} of {len(waiting)} moved")
        assert count > 0 and reply["updated"] == moved(waiting[:count]), reply
        body = {**body, "charts": waiting[count:]}
        assert reply["left"] == [{"id": c["id"], "reason": "limit_reached"} for c in body["charts"]]


with running():
    in_one_call(*prepare(row_count=400, column_count=10, table_count=100, charts_per_table=1))
    in_one_call(*prepare(row_count=400, column_count=500, table_count=1, charts_per_table=100))
    in_turns(*prepare(row_count=50_000, column_count=10, table_count=20, charts_per_table=1))
