import keys
import random { Rng }
import server/db
import server/scenarios { TestClient }
import server/test_db
import ./desk {
  add_draft, add_published, at_once, correct, editor, expect_held_back, expect_safe, february,
  noted_chart, reviewed, table_under, update, upload, with_dataset, with_january,
}
import ./samples { Sample, one_of, some_of, spelled_in }

with scenarios, Keys, keys.KeyChecks = desk.test_keys()

// ## Saving corrections

// East has a new name, and so has Rate, whose values have all been revised.
const rebased: Str = """
  Region,Share
  South,4.1
  Eastern,5.3
  West,4.5
  North,7.2
  """

const rebased_fixes: Str = `{"rows":{"East":"Eastern"},"columns":{"Rate":"Share"}}`

test "a reporter matches what the service couldn't, and that lasts through later uploads" {
  with_january(ann => {
    add_published()
    _ = upload(ann, rebased)
    expect reviewed().int_at("items.0.problems.size") == 2
    expect ann.get("/tables/1/matches").json_at("rows")
      == `{"renamed":[],"unmatched":["East","Islands"],"added":["Eastern"]}`

    correct(ann, rebased_fixes)
    expect ann.get("/tables/1/matches").json_at("columns.renamed")
      == `[{"from":"Rate","to":"Share","by":"hand"}]`

    _ = upload(ann, rebased.replace("7.2", "7.3"))
    expect ann.delete("/tables/2").status() == 204
    updated = update(editor(), 1, revision: 3, table_id: 3)
    expect updated.text_at("definition.highlights.0.row") == "Eastern"
  })
}

test "a correction still holds when a later upload respells what it points to" {
  with_january(ann => {
    add_published()
    add_published(`{"kind":"bar","series":["Claimants"]}`)

    // The rates are now under the heading that the counts had.
    revised = rebased.replace("Share", "Claimants")
    _ = upload(ann, revised)
    fixes = rebased_fixes.replace("Share", "Claimants")
    correct(ann, fixes)

    _ = upload(ann, revised.upper_ascii())
    expect reviewed().text_at("items.1.status") == "needs_attention"
    correct(ann, fixes)
    updated = update(editor(), 1, revision: 4, table_id: 3)
    expect updated.text_at("definition.series.0") == "CLAIMANTS"
    expect updated.text_at("definition.highlights.0.row") == "EASTERN"
  })
}

test "a reporter can reject a guess, and an editor's earlier review then lapses" {
  with_january(ann => {
    add_published()
    _ = upload(ann, february)
    expect reviewed().int_at("items.0.revision") == 2
    correct(ann, `{"columns":{"Rate":null}}`)
    expect ann.get("/tables/1/matches").json_at("corrections.columns") == `{"Rate":null}`
    expect update(editor(), 1, revision: 2).text_at("code") == "stale_revision"
    expect update(editor(), 1, revision: 3).text_at("problems.0.problem") == "unmatched_column"
  })
}

test "a correction that races with an update never changes what the editor approved" {
  with_january(ann => {
    add_published()
    _ = upload(ann, "Region,Rate,Share|North,7,9|East,5,1|South,4,2|West,4,3")
    statuses = at_once(2, i => {
      if i == 0 { return update(editor(), 1).status() }
      ann.put("/tables/1/corrections", `{"columns":{"Rate":"Share"}}`).status()
    })

    expect statuses[1] == 204 and (statuses[0], table_under(1)) is (200, 2) | (409, 1)
    expect ann.get("/charts/1").text_at("definition.series.0") == "Rate"
  })
}

test "saving corrections replaces the earlier ones, and the newest table has no matches to show" {
  with_dataset(ann => {
    _ = upload(ann, "Region,Rate|East,5|West,4")
    _ = upload(ann, "Region,Rate|Eastern,5|Western,4")
    correct(ann, `{"rows":{"East":"Eastern"}}`)
    correct(ann, `{"rows":{"West":"Western"}}`)
    expect ann.get("/tables/1/matches").json_at("rows")
      == `{"renamed":[{"from":"West","to":"Western","by":"hand"}],`
        + `"unmatched":["East"],"added":["Eastern"]}`

    refused = ann.get("/tables/2/matches")
    expect refused.status() == 409 and refused.text_at("code") == "up_to_date"
  })
}

test "a correction that can't take effect is refused" {
  with_january(ann => {
    _ = upload(ann, rebased)
    for sent in [
      `{"rows":{"North":"Eastern"}}`,
      `{"rows":{"East":"North"}}`,
      `{"rows":{"East":"Eastern","Islands":"Eastern"}}`,
      `{"rows":{"Atlantis":"Eastern"}}`,
      `{"columns":{"Rate":"Missing"}}`,
      `{"columns":{"Missing":null}}`,
    ] {
      expect ann.put("/tables/1/corrections", sent).text_at("code") == "bad_correction"
    }

    expect ann.get("/tables/1/matches").json_at("corrections") == `{"rows":{},"columns":{}}`
  })
}

// ## Corrections that a later upload contradicts

const stale_rate: Str = `{"problem":"stale_correction","column":"Rate"}`

test "a chart is held back, even as a draft, when a corrected column's own name comes back" {
  (saved_again, series) = each((`{"columns":{"Rate":"Share"}}`, "Share"), ("\{}", "rate"))
  with_dataset(ann => {
    _ = upload(ann, "Region,Rate|North,7|South,4")
    add_published(noted_chart("North"))
    _ = add_draft(ann, noted_chart("North"))
    _ = upload(ann, "Region,Share|North,8|South,3")
    correct(ann, `{"columns":{"Rate":"Share"}}`)
    _ = upload(ann, "Region,Share|North,9|South,3")
    expect_safe([1, 2])

    _ = upload(ann, "Region,rate,Share|North,8,50|South,4,20")
    for id in 1..=2 { expect_held_back(id, [stale_rate]) }
    expect editor().post("/datasets/1/update", desk.approval(4, [(1, 3), (2, 2)])).body
      == desk.report(4, [], [(1, "needs_attention"), (2, "needs_attention")])

    correct(ann, saved_again)
    expect_safe([1, 2])
    expect update(editor(), 1, revision: 4, table_id: 4).text_at("definition.series.0") == series
  })
}

test "a chart is held back when a corrected row has another label in a later upload" {
  (fixes, relabeled) = (`{"rows":{"a":"x"}}`, "Code,Name,Rate|x,West,9|b,South,4")
  stale_row = `{"problem":"stale_correction","row":"a"}`
  with_dataset(ann => {
    _ = upload(ann, "Code,Name,Rate|a,North,7|b,South,4")
    for label in ["Name", "Code"] { add_published(noted_chart("a", label: label)) }
    _ = upload(ann, "Code,Name,Rate|x,North,7|b,South,4")
    correct(ann, fixes)
    _ = upload(ann, "Code,Name,Rate|x,NORTH,8|b,South,4")
    expect_safe([1, 2])

    _ = upload(ann, relabeled)
    for _ in 0..2 {
      expect_held_back(1, [stale_row])
      expect_safe([2])
      scenarios.kill()
      scenarios.start([])
    }

    correct(ann, fixes)
    expect_safe([1])
    expect upload(ann, relabeled).int_at("id") == 5
    expect_held_back(1, [stale_row])
    expect ann.delete("/tables/5").status() == 204
    expect_safe([1])
  })
}

test "a correction that an earlier version stored counts as older than the newest table" {
  fixes = `{"columns":{"Rate":"Share"}}`
  with_dataset(ann => {
    _ = upload(ann, "Region,Rate|North,7|South,4")
    add_published(noted_chart("North"))
    _ = upload(ann, "Region,Rate,Share|North,8,50|South,4,20")
    with db.Pool = db.new_pool(), db.Db = test_db.of_scene() {
      _ = db.execute("update data_table set corrections = {fixes} where id = 1")
    }

    expect_held_back(1, [stale_rate])
    correct(ann, fixes)
    expect_safe([1])
  })
}

// ## A plain model of those
// This runs random uploads, deletions and corrections on the server, beside a plain model of which
// corrections have been contradicted since they were saved.

// With two rows, no column is matched by its values.
const first_table: Sample = Sample {
  columns: ["Code", "Name", "Rate", "Count"],
  rows: [["a", "North", "7", "1"], ["b", "South", "4", "2"]],
}

// A chart on the first table, which plots one column and names one row.
data Chart { series: Text, label: Text?, row: Text }

const charts: List<Chart> = [
  Chart { series: "Rate", label: "Name", row: "a" },
  Chart { series: "Rate", label: "Code", row: "a" },
  Chart { series: "Count", label: "Name", row: "b" },
  Chart { series: "Count", label: none, row: "a" },
]

fn Chart.definition(self) -> Text {
  var fields = json.object().put("kind", "bar").raw("series", "[{json.quote(@series)}]")
  if @label is some(name) { fields = fields.put("label", name) }
  fields.raw("highlights", "[{json.object().put("row", @row).finish()}]").finish()
}

// `later` has the other tables by id, oldest first. `fixes` are the first table's corrections, and
// `seen` is the table that was newest when they were saved.
data History { later: Map<Int, Sample> = Map(), fixes: Corrections = Corrections {}, seen: Int = 0 }

fn History.newest_id(self) -> Int { @later.keys().last() else 1 }

fn revision(edit rng: Rng) -> Sample {
  columns: List<Text> = ["Code"]
    + some_of([one_of(["Name", "NAME"], edit rng), "Place", "rate", "Count", "Share"], 4, edit rng)
  codes = [one_of(["a", "x", "x", "X"], edit rng), one_of(["b", "y"], edit rng)]
  rows = codes.map(code => {
    [copy code] + columns[1..].map(name => match name {
      "Name" | "NAME" | "Place" => one_of(["North", "NORTH", "South"], edit rng)
      else => "5"
    })
  })

  Sample { columns, rows }
}

// Some of these are refused, and then the last ones stand.
fn corrections_for(newest: Sample, edit rng: Rng) -> Corrections {
  var fixes = Corrections {}
  for (from, to) in [("a", "x"), ("b", "y")] {
    if spelled_in(newest.keys(), to) is not none and rng.below(6) > 0 { fixes.rows[from] = to }
  }

  for (from, to) in [("Name", "Place"), ("Rate", one_of(["Share", "Rate", "Count"], edit rng))] {
    if rng.below(3) > 0 { fixes.columns[from] = some(to) }
  }

  fixes
}

fn History.take_step(edit self, client: TestClient, edit rng: Rng) {
  step = if @later.is_empty() { 0 } else { rng.below(8) }
  if step < 3 {
    added = revision(edit rng)
    @later[upload(client, added.csv()).int_at("id")] = added
  } else if step < 5 {
    fixes = corrections_for(@later[@newest_id()], edit rng)
    if client.put("/tables/1/corrections", json.encode(fixes)).status() == 204 {
      @fixes = fixes
      @seen = @newest_id()
    }
  } else {
    id = if step == 5 { @newest_id() } else { @later.keys()[rng.below(@later.size)] }
    if step == 7 and id != @newest_id() {
      expect client.put("/tables/{id}/corrections", "\{}").status() == 204
    } else {
      expect client.delete("/tables/{id}").status() == 204
      @later.retain((other, _) => other != id)
    }
  }
}

fn stale(field: Str, name: Str) -> Text {
  json.object().put("problem", "stale_correction").put(field, name).finish()
}

fn History.contradictions(self, chart: Chart) -> List<Text> {
  var found = List<Text>()
  if @seen == @newest_id() { return found }

  newest = @later[@newest_id()]
  for name, said in @fixes.columns {
    to = spelled_in(newest.columns, said else continue) else continue
    own = spelled_in(newest.columns, name) else continue
    if to != own and (chart.series == name or chart.label == some(name)) {
      found.push(stale("column", name))
    }
  }

  label_name = if @fixes.columns.has("Name") { "Place" } else { "Name" }
  if chart.label == some("Name")
      and spelled_in(newest.columns, label_name) is some(label)
      and @fixes.rows.get(chart.row) is some(said)
      and spelled_in(newest.keys(), said) is some(row)
      and newest.cell(row, label).lower_ascii()
        != first_table.cell(chart.row, "Name").lower_ascii() {
    found.push(stale("row", chart.row))
  }

  found
}

// Checks each chart's problems and its update, and returns the problems.
fn History.expect_same_contradictions(self) -> List<Text> {
  found = reviewed()
  var all = List<Text>()
  for at, chart in charts {
    listed = List.filled_by(found.int_at("items.{at}.problems.size"), place => {
      found.json_at("items.{at}.problems.{place}")
    })

    expected = @contradictions(chart)
    expect listed.filter(problem => problem.contains("stale_correction")).sorted()
      == expected.sorted()
    if not expected.is_empty() {
      refused = update(editor(), at + 1, found.int_at("items.{at}.revision"), @newest_id())
      expect refused.text_at("code") == "needs_attention"
    }

    all.append(expected)
  }

  all
}

test "whatever is uploaded, deleted or saved, just the contradicted corrections hold charts back" {
  set_time_limit(120s)
  var rng = random.new(1), history = History {}, problems = Set<Text>()
  with_dataset(ann => {
    _ = upload(ann, first_table.csv())
    for chart in charts { add_published(chart.definition()) }
    for _ in 0..300 {
      history.take_step(ann, edit rng)
      if not history.later.is_empty() { problems.extend(history.expect_same_contradictions()) }
    }
  })

  expect problems == Set.of([
    stale("column", "Name"),
    stale("column", "Rate"),
    stale("row", "a"),
    stale("row", "b"),
  ])
}
