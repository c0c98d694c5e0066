#!/usr/bin/env python3
"""Has the built server hold back the largest charts, for their order, figures or corrections."""
from served import Dataset, as_csv, call, publish, running


def hold_back(name, file, revised, corrections=None, **definition):
    """Returns a chart's problems on a revision. Any corrections are for an earlier upload of it."""
    dataset = Dataset(name)
    old = dataset.upload(file)["id"]
    chart = publish(old, **definition)
    if corrections:
        dataset.upload(revised)
        call("PUT", f"/tables/{old}/corrections", corrections, 204)
    new = dataset.upload(revised)["id"]
    [item] = dataset.review()["items"]
    seen = {"revision": item["revision"], "table_id": new}
    assert call("POST", f"/charts/{chart}/update", seen, 409)["problems"] == item["problems"]
    return item["problems"]


def reorder_line():
    """Only the last two of the most points have swapped places."""
    rows = [[f"r{at}", f"{at}"] for at in range(50_000)]
    file, revised = (as_csv(["key", "Rate"], r) for r in [rows, rows[:-2] + [rows[-1], rows[-2]]])
    assert hold_back("a long line", file, revised, kind="line") == [{"problem": "order_changed"}]


def blank_rivals():
    """The most claims each compare a column of their own, and every other row goes blank."""
    names = ["Rate", *(f"c{at}" for at in range(49))]
    file, revised = (
        as_csv(["key", *names], [["r0", *["2"] * 50], *([f"r{at}", *[cell] * 50] for at in range(1, 9_800))])
        for cell in ["1", ""]
    )
    claims = [{"row": "r0", "column": name, "is": "highest"} for name in names]
    assert hold_back("blank rivals", file, revised, claims=claims) == [
        {"problem": "comparison_incomplete", "column": name, "rows_missing": 9_799} for name in names
    ]


def contradict_corrections():
    """As many rows and long names are corrected as a request has room for, and all are stale."""
    rows = {f"r{at}": f"s{at}" for at in range(25_000)}
    file, revised = (
        as_csv(["key", "Rate", "Name"], ([key, "1", "x" * 150 + end] for key in keys))
        for keys, end in [(rows.keys(), "a"), (rows.values(), "b")]
    )
    found = hold_back("stale rows", file, revised, {"rows": rows}, label="Name", rows={"only": [*rows]})
    assert found == [{"problem": "stale_correction", "row": key} for key in rows]

    names = [f"{at} ".ljust(1000, "?") for at in range(499)]
    file, columns = as_csv(["key", *names], [["r", *["1"] * 499]]), dict(zip(names[:245], names[245:]))
    found = hold_back("stale columns", file, file, {"columns": columns}, series=[*columns])
    assert found == [{"problem": "stale_correction", "column": name} for name in columns]


with running():
    reorder_line()
    blank_rivals()
    contradict_corrections()
