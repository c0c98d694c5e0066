// Runs random uploads, deletions and corrections on the server, beside a plain model of which
// corrections have been contradicted since they were saved.
import keys
import random { Rng }
import server/scenarios { TestClient }
import ./desk { editor, reviewed, upload, with_dataset }
import ./samples { Sample, one_of, some_of, spelled_in }

with scenarios, Keys, keys.KeyChecks = desk.test_keys()

// With two rows, no column is matched by its values.
const first_table: Sample = Sample {
  columns: ["Code", "Name", "Rate", "Count"],
  rows: [["a", "North", "7", "1"], ["b", "South", "4", "2"]],
}

// A chart on the first table, which plots one column and names one row.
data Chart { series: Text, label: Text?, row: Text }

const charts: List<Chart> = [
  Chart { series: "Rate", label: "Name", row: "a" },
  Chart { series: "Rate", label: "Code", row: "a" },
  Chart { series: "Count", label: "Name", row: "b" },
  Chart { series: "Count", label: none, row: "a" },
]

fn Chart.definition(self) -> Text {
  var fields = json.object().put("kind", "bar").raw("series", "[{json.quote(@series)}]")
  if @label is some(name) { fields = fields.put("label", name) }
  fields.raw("highlights", "[{json.object().put("row", @row).finish()}]").finish()
}

// `later` has the other tables by id, oldest first. `fixes` are the first table's corrections, and
// `seen` is the table that was newest when they were saved.
data History { later: Map<Int, Sample> = Map(), fixes: Corrections = Corrections {}, seen: Int = 0 }

fn History.newest_id(self) -> Int { @later.keys().last() else 1 }

fn revision(edit rng: Rng) -> Sample {
  columns: List<Text> = ["Code"]
    + some_of([one_of(["Name", "NAME"], edit rng), "Place", "rate", "Count", "Share"], 4, edit rng)
  codes = [one_of(["a", "x", "x", "X"], edit rng), one_of(["b", "y"], edit rng)]
  rows = codes.map(code => {
    [copy code] + columns[1..].map(name => match name {
      "Name" | "NAME" | "Place" => one_of(["North", "NORTH", "South"], edit rng)
      else => "5"
    })
  })

  Sample { columns, rows }
}

// Some of these are refused, and then the last ones stand.
fn corrections_for(newest: Sample, edit rng: Rng) -> Corrections {
  var fixes = Corrections {}
  for (from, to) in [("a", "x"), ("b", "y")] {
    if spelled_in(newest.keys(), to) is not none and rng.below(6) > 0 { fixes.rows[from] = to }
  }

  for (from, to) in [("Name", "Place"), ("Rate", one_of(["Share", "Rate", "Count"], edit rng))] {
    if rng.below(3) > 0 { fixes.columns[from] = some(to) }
  }

  fixes
}

fn History.take_step(edit self, client: TestClient, edit rng: Rng) {
  step = if @later.is_empty() { 0 } else { rng.below(8) }
  if step < 3 {
    added = revision(edit rng)
    @later[upload(client, added.csv()).int_at("id")] = added
  } else if step < 5 {
    fixes = corrections_for(@later[@newest_id()], edit rng)
    if client.put("/tables/1/corrections", json.encode(fixes)).status() == 204 {
      @fixes = fixes
      @seen = @newest_id()
    }
  } else {
    id = if step == 5 { @newest_id() } else { @later.keys()[rng.below(@later.size)] }
    if step == 7 and id != @newest_id() {
      expect client.put("/tables/{id}/corrections", "\{}").status() == 204
    } else {
      expect client.delete("/tables/{id}").status() == 204
      @later.retain((other, _) => other != id)
    }
  }
}

fn stale(field: Str, name: Str) -> Text {
  json.object().put("problem", "stale_correction").put(field, name).finish()
}

fn History.contradictions(self, chart: Chart) -> List<Text> {
  var found = List<Text>()
  if @seen == @newest_id() { return found }

  newest = @later[@newest_id()]
  for name, said in @fixes.columns {
    to = spelled_in(newest.columns, said else continue) else continue
    own = spelled_in(newest.columns, name) else continue
    if to != own and (chart.series == name or chart.label == some(name)) {
      found.push(stale("column", name))
    }
  }

  label_name = if @fixes.columns.has("Name") { "Place" } else { "Name" }
  if chart.label == some("Name")
      and spelled_in(newest.columns, label_name) is some(label)
      and @fixes.rows.get(chart.row) is some(said)
      and spelled_in(newest.keys(), said) is some(row)
      and newest.cell(row, label).lower_ascii()
        != first_table.cell(chart.row, "Name").lower_ascii() {
    found.push(stale("row", chart.row))
  }

  found
}

// Checks each chart's problems and its update, and returns the problems.
fn History.expect_same_contradictions(self) -> List<Text> {
  found = reviewed()
  var all = List<Text>()
  for at, chart in charts {
    listed = List.filled_by(found.int_at("items.{at}.problems.size"), place => {
      found.json_at("items.{at}.problems.{place}")
    })

    expected = @contradictions(chart)
    expect listed.filter(problem => problem.contains("stale_correction")).sorted()
      == expected.sorted()
    if not expected.is_empty() {
      refused = desk.update(editor(), at + 1, found.int_at("items.{at}.revision"), @newest_id())
      expect refused.text_at("code") == "needs_attention"
    }

    all.append(expected)
  }

  all
}

test "whatever is uploaded, deleted or saved, just the contradicted corrections hold charts back" {
  set_time_limit(120s)
  var rng = random.new(1), history = History {}, problems = Set<Text>()
  with_dataset(ann => {
    _ = upload(ann, first_table.csv())
    for chart in charts { desk.add_published(chart.definition()) }
    for _ in 0..300 {
      history.take_step(ann, edit rng)
      if not history.later.is_empty() { problems.extend(history.expect_same_contradictions()) }
    }
  })

  expect problems == Set.of([
    stale("column", "Name"),
    stale("column", "Rate"),
    stale("row", "a"),
    stale("row", "b"),
  ])
}
