#!/usr/bin/env python3
"""Runs the largest tables and charts that are allowed through the built server."""
import contextlib
import random
import signal
import threading
import time

from served import Dataset, as_csv, call, chart_on, publish, running


@contextlib.contextmanager
def held_up():
    """Stops the server partway through a request, as a slow machine or a busy core would."""

    def hold():
        time.sleep(0.2)
        server.send_signal(signal.SIGSTOP)
        time.sleep(4)
        server.send_signal(signal.SIGCONT)

    holder = threading.Thread(target=hold)
    holder.start()
    try:
        yield
    finally:
        holder.join()


def replace_table(row_count, column_count, chart_count):
    """Each chart starts on a table of its own. The last table renames and reorders everything."""
    rng = random.Random(1)
    dataset = Dataset(f"{row_count} rows")
    old_names = [f"old {at}" for at in range(1, column_count)]
    new_names = [f"new {at}" for at in range(1, column_count)]
    rows = [
        [f"r{at}", *(f"{rng.uniform(0, 9999):.3f}" for _ in old_names)] for at in range(row_count)
    ]
    rows[0][-1] = "10000"

    numbered = ([str(at), *row[1:]] for at, row in enumerate(rows))
    refusal = dataset.upload(as_csv(["", *old_names], numbered), expect=400)
    assert "looks like row numbers" in refusal["reason"], refusal

    for _ in range(chart_count):
        old = dataset.upload(as_csv(["key", *old_names], rows))["id"]
        chart = call("POST", "/charts", chart_on(old, old_names, row_count), 201)["id"]
    call("POST", f"/charts/{chart}/publish", {"revision": 1})
    dataset.upload(as_csv(["key", *old_names], rows + [["extra", *rows[0][1:]]]), expect=400)

    last = rows[-1]
    rng.shuffle(rows)
    new = dataset.upload(as_csv([*new_names, "id"], (r[1:] + r[:1] for r in rows)))["id"]
    assert len(call("GET", f"/tables/{new}")["rows"]) == row_count
    assert len(call("GET", f"/tables/{old}/matches")["columns"]["renamed"]) == column_count
    call("PUT", f"/tables/{old}/corrections", {"columns": {"key": "id"}}, 204)

    statuses, query = [], ""
    while True:
        page = dataset.review(query)
        assert row_count < 50_000 or len(page["items"]) <= 2, "a page of these has to be short"
        statuses += [item["status"] for item in page["items"]]
        if "next" not in page:
            break
        query = f"?after={page['next']}"
    assert statuses == ["safe"] * chart_count, statuses

    with held_up():
        call("POST", f"/charts/{chart}/update", {"revision": 3, "table_id": new})
    drawn = {row["key"]: row for row in call("GET", f"/charts/{chart}/drawing")["rows"]}
    assert drawn[last[0]]["notes"] == [{"column": "new 1", "text": last[1]}]
    call("DELETE", f"/tables/{old}", expect=204)


def rename_key(key_count, row_count, column_count):
    """Each of the key's columns has to be found by its values."""
    dataset = Dataset(f"{key_count} key columns")
    old_names, new_names = ([f"{word}{at}" for at in range(column_count)] for word in "ab")
    rows = [[f"r{at}", *(f"{n}" for n in range(1, column_count))] for at in range(row_count)]
    query = "&".join(f"key={name}" for name in old_names[:key_count])
    dataset.upload(as_csv(old_names, rows), f"?{query}")
    assert dataset.upload(as_csv(new_names, rows))["key_columns"] == new_names[:key_count]


def reword_headings(table_count):
    """A full page of charts, each on its own table of the longest headings, which all change."""
    dataset = Dataset("a survey")
    old_names, new_names = (
        [f"{word} {at} ".ljust(1000, "?") for at in range(499)] for word in ["Ask", "Say"]
    )
    rows = [[f"r{at}", *[f"{at}"] * 499] for at in range(3)]
    for _ in range(table_count):
        old = dataset.upload(as_csv(["key", *old_names], rows))["id"]
        definition = {"kind": "bar", "series": old_names[:1]}
        call("POST", "/charts", {"title": "Asked", "table_id": old, "definition": definition}, 201)
    dataset.upload(as_csv(["key", *new_names], rows))

    page = dataset.review()
    assert [item["status"] for item in page["items"]] == ["safe"] * table_count


def quote_huge_cell():
    """The most claims that a chart may have are all about a cell that fills its file."""
    dataset = Dataset("a huge cell")
    file = "Region,Rate,Share\nNorth,7.1,50\nSouth,4.0,20"
    claims = [{"row": "North", "column": "Share", "is": {"above": n}} for n in range(50)]
    chart = publish(dataset.upload(file)["id"], claims=claims)
    new = dataset.upload(file.replace("50", "x" * 4_900_000))["id"]

    quote = "x" * 200 + "…"
    [item] = dataset.review()["items"]
    assert [(p["problem"], p["value"]) for p in item["problems"]] == [("false_claim", quote)] * 50
    change = {"row": "North", "column": "Share", "before": "50", "after": quote}
    assert item["changed_values"] == [change]
    refusal = call("POST", f"/charts/{chart}/update", {"revision": 2, "table_id": new}, 409)
    assert refusal["code"] == "needs_attention" and refusal["problems"] == item["problems"]


def relabel(row_count, label):
    """A chart names as many rows as it can, with 500 notes on the first, and every label changes."""
    dataset = Dataset(f"{row_count} labels")
    keys = [f"r{at}" for at in range(row_count)]
    old, new = (
        dataset.upload(as_csv(["key", "Rate", "Name"], ([k, "1", name] for k in keys)))
        for name in [f"{label}a", f"{label}b"]
    )
    notes = [{"row": "r0", "column": "Name", "text": "{value}"}] * 500
    chart = publish(old["id"], label="Name", rows={"only": keys}, annotations=notes)

    [item] = dataset.review()["items"]
    assert [(p["problem"], p["row"]) for p in item["problems"]] == [("row_changed", k) for k in keys]
    call("POST", f"/charts/{chart}/update", {"revision": 2, "table_id": new["id"]}, 409)
    call("DELETE", f"/charts/{chart}?revision=2", expect=204)


def read_as_published():
    """The most rows and cells, with units and flags, beside rows and columns that don't count."""
    dataset = Dataset("as published")
    names = ["Rate", *(f"Pay {letter}" for letter in "abcdefgh")]
    rows = [f"r{at}" + f";{1 + at % 9}.{at % 1000:03}€[]" * 9 + ";;" for at in range(50_000)]

    def file(rows):
        lines = ["Title", ";".join(["Area", *names, "", ""]), *rows, "Source: a survey"]
        return "\n".join(lines).encode("cp1252")

    query = "?separator=semicolon&encoding=windows-1252&header=Area&footer=Source&numbers=comma"
    old = dataset.upload(file(rows), query)
    assert (old["row_count"], len(old["columns"]), old["rows_skipped"]) == (50_000, 10, 2), old
    dataset.upload(file(rows + ["extra" + ";" * 11]), expect=400)
    chart = publish(old["id"], series=names)
    drawn = call("GET", f"/charts/{chart}/drawing")
    assert drawn["series"][0]["unit"] == "€" and drawn["rows"][-1]["values"] == ["5999"] * 9

    new = dataset.upload(file([row.replace("€", "£") for row in rows]))["id"]
    [item] = dataset.review()["items"]
    assert [(p["problem"], p["column"]) for p in item["problems"]] == [
        ("unit_changed", name) for name in names
    ]
    call("POST", f"/charts/{chart}/update", {"revision": 2, "table_id": new}, 409)


def fill_with(name, template, filler):
    """A chart is moved between two files of 5 MB, nearly all of which is one thing repeated."""
    dataset = Dataset(name)
    room = (5_000_000 - len(template)) // template.count("*") // len(filler)
    file = template.replace("*", filler * room).encode("cp1252")
    query = "?encoding=windows-1252&header=Area&footer=Source&numbers=point"
    chart = publish(dataset.upload(file, query)["id"])
    new = dataset.upload(file)["id"]
    call("POST", f"/charts/{chart}/update", {"revision": 2, "table_id": new})
    assert call("GET", f"/charts/{chart}/drawing")["rows"][0]["values"] == ["7"]


with running() as server:
    replace_table(row_count=50_000, column_count=10, chart_count=3)
    replace_table(row_count=1_000, column_count=500, chart_count=1)
    rename_key(key_count=15, row_count=5_000, column_count=100)
    rename_key(key_count=150, row_count=1_000, column_count=500)
    reword_headings(table_count=20)
    quote_huge_cell()
    relabel(row_count=45_000, label="x" * 100)
    relabel(row_count=1, label="É" * 2_450_000)
    read_as_published()
    fill_with("a wide title", "*\nArea,Rate\nNorth,7", ",")
    fill_with("a wordy title", "*\nArea,Rate\nNorth,7", "É,")
    fill_with("many titles", "*Area,Rate\nNorth,7", "a\n")
    fill_with("many notes", "Area,Rate\nNorth,7\nSource\n*", 'a"\n')
    fill_with("a title of quotes", "*\nArea,Rate\nNorth,7", 'a"",')
    fill_with("many quoted notes", "Area,Rate\nNorth,7\nSource\n*", 'a","\n')
    fill_with("dropped columns", "Area,Rate*\nNorth,7*", ",")
    fill_with("many flags", "Area,Rate\nNorth,7*", "[]")
    fill_with("many groups", "Area,Rate,Note\nNorth,7,1*1", " ")
    fill_with("three bytes for each", "Area,Rate,Note\nNorth,7,*", "€")
