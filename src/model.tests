// Runs random requests on the server and on a plain model of NOTES.md, and compares them after
// each. A proof can't see which rows a statement reads or writes, so this is what checks the SQL.
import json
import keys
import random { Rng }
import server/scenarios { TestClient }
import ./desk { chart_body, editor, with_dataset }
import ./samples { one_of, some_of }

with scenarios, Keys, keys.KeyChecks = desk.test_keys()

const regions: List<Text> = ["North", "South", "East"]

// It has one column of figures. They have two values at most, so only a correction can rename it.
data Table {
  dataset: Int,
  column: Text,
  rates: Map<Text, Int>,
  options: Map<Text, Text>,
  unit: Text,
  renamed_to: Text? = none,
}

// Each option's values, with its default first.
const choices: List<(Text, List<Text>)> = [
  ("separator", ["comma", "semicolon", "tab"]),
  ("encoding", ["utf-8", "windows-1252"]),
  ("header", ["", "region"]),
  ("footer", ["", "source"]),
  ("numbers", ["plain", "point", "comma"]),
]

// A rate is in thousands, so it's grouped if the options allow that.
fn Table.cell(self, region: Str) -> Text {
  grouping = match @options["numbers"] {
    "point" => ","
    "comma" => "."
    else => ""
  }

  "{@rates[region]}{grouping}000{@unit}"
}

// It has a title and a source line if the options would skip them.
fn Table.file(self) -> Text {
  mark = match @options["separator"] {
    "comma" => ","
    "semicolon" => ";"
    else => "\t"
  }

  var lines: List<Text> = ["Region{mark}{@column}"]
  for region, _ in @rates { lines.push("{region}{mark}\"{@cell(region)}\"") }
  if @options["header"] != "" { lines.insert(0, "Out of work") }
  if @options["footer"] != "" { lines.push("Source: a survey") }
  lines.join("\n")
}

// It plots its table's column, has a note on one region, and claims that North is the highest.
data Chart { table_id: Int, kind: Text, noted: Text, revision: Int = 1, is_published: Bool = false }

// Both Maps are by id, oldest first.
data Desk { tables: Map<Int, Table> = Map(), charts: Map<Int, Chart> = Map() }

fn Table.can_hold(self, noted: Str) -> Bool {
  north = @rates.get("North") else return false
  @rates.has(noted) and @rates.all((region, rate) => region == "North" or rate < north)
}

fn Desk.newest_beside(self, table_id: Int) -> Int {
  dataset = @tables[table_id].dataset
  @tables.keys().last_where(id => @tables[id].dataset == dataset) else table_id
}

fn Desk.is_safe(self, chart: Chart) -> Bool {
  (older, newest) = (@tables[chart.table_id], @tables[@newest_beside(chart.table_id)])
  kept = older.rates.keys().filter(region => newest.rates.has(region))
  (older.renamed_to else older.column) == newest.column
    and kept.size == older.rates.size
    and (chart.kind != "line" or kept == newest.rates.keys().filter(region => kept.has(region)))
    and older.unit == newest.unit
    and newest.can_hold(chart.noted)
}

const template: Str = `
  {"kind":"KIND","series":["COLUMN"],"claims":[{"row":"North","column":"COLUMN","is":"highest"}],
  "annotations":[{"row":"NOTED","column":"COLUMN","text":"{value}"}]}
  `

fn Desk.definition(self, chart: Chart) -> Text {
  column = @tables[chart.table_id].column
  template.replace("KIND", chart.kind).replace("COLUMN", column).replace("NOTED", chart.noted)
}

fn any_of(ids: [Int], edit rng: Rng) -> Int { ids[rng.below(ids.size)] }

// ## Steps
// Each sends one request, checks its status against the model's, and returns that.

type TableStep = upload | correct | delete | add_chart
type ChartStep = rewrite | publish | unpublish | update | delete

// Updates are the most common, since most of them are refused.
const chart_steps: List<ChartStep> = ChartStep.all + [:publish, :update, :update, :update, :update]

fn Desk.upload(edit self, client: TestClient, edit rng: Rng) -> Int {
  var rates = Map<Text, Int>()
  for region in some_of(regions, 8, edit rng) {
    rates[region] = if (region == "North") == (rng.below(8) > 0) { 9 } else { 4 }
  }

  (dataset, column) = (any_of([1, 1, 2], edit rng), one_of(["Rate", "Rate", "Share"], edit rng))
  var options = @tables.values().last_where(other => other.dataset == dataset)?.options
    else Map.of(choices, ((name, values)) => (copy name, copy values[0]))
  var query = List<Text>()
  for (name, values) in choices {
    if rng.below(3) > 0 { continue }
    options[name] = one_of(values, edit rng)
    query.push("{name}={options[name]}")
  }

  unit = if options["numbers"] != "plain" and rng.below(4) == 0 { "%" } else { "" }
  added = Table { dataset, column, rates, options, unit }
  reply = client.post("/datasets/{dataset}/tables?{query.join("&")}", added.file(), :text)
  @tables[reply.int_at("id")] = added
  201
}

fn Desk.use_table(edit self, step: TableStep, client: TestClient, edit rng: Rng) -> Int {
  if @tables.is_empty() { return @upload(client, edit rng) }
  id = any_of(@tables.keys(), edit rng)
  match step {
    :upload => @upload(client, edit rng)
    :correct => {
      to = @tables[@newest_beside(id)].column
      fixes = json.object().object("columns", json.object().put(@tables[id].column, to)).finish()
      status = client.put("/tables/{id}/corrections", fixes).status()
      expect status == if @newest_beside(id) == id { 409 } else { 204 }
      if status == 204 {
        @tables[id].renamed_to = to
        for _, edit chart in @charts {
          if chart.table_id == id { chart.revision += 1 }
        }
      }

      status
    }
    :delete => {
      status = client.delete("/tables/{id}").status()
      expect status == if @charts.any((_, chart) => chart.table_id == id) { 409 } else { 204 }
      if status == 204 { @tables.retain((other, _) => other != id) }
      status
    }
    :add_chart => {
      noted = one_of(regions, edit rng)
      chart = Chart { table_id: id, kind: one_of(["bar", "bar", "line"], edit rng), noted }
      reply = client.post("/charts", chart_body(@definition(chart), id))
      expect reply.status() == if @tables[id].can_hold(noted) { 201 } else { 409 }
      if reply.status() == 201 { @charts[reply.int_at("id")] = chart }
      reply.status()
    }
  }
}

fn Desk.change_chart(edit self, step: ChartStep, reporter: TestClient, edit rng: Rng) -> Int {
  id = any_of(@charts.keys(), edit rng)
  var chart = @charts[id]
  is_editor = rng.below(2) > 0
  client = if is_editor { editor() } else { reporter }
  seen = if rng.below(6) == 0 { chart.revision - 1 } else { chart.revision }
  newest = @newest_beside(chart.table_id)
  onto = if rng.below(4) == 0 { any_of(@tables.keys(), edit rng) } else { newest }

  var is_allowed = is_editor or not chart.is_published, is_valid = seen == chart.revision
  var lacks_revision = false
  reply = match step {
    :rewrite => {
      chart.noted = one_of(regions, edit rng)
      chart.table_id = onto
      is_valid = is_valid and @tables[onto].can_hold(chart.noted)
      body = chart_body(@definition(chart), onto, revision: seen)
      client.put("/charts/{id}", body)
    }
    :publish | :unpublish => {
      is_allowed = is_editor
      chart.is_published = step is :publish
      client.post("/charts/{id}/{step.name}", json.object().put("revision", seen).finish())
    }
    :update => {
      is_valid = is_valid and onto == newest and chart.table_id != newest and @is_safe(chart)
      chart.table_id = onto
      desk.update(client, id, revision: seen, table_id: onto)
    }
    :delete if rng.below(3) == 0 => {
      lacks_revision = chart.is_published
      is_valid = true
      client.delete("/charts/{id}")
    }
    :delete => client.delete("/charts/{id}?revision={seen}")
  }

  success = if step is :delete { 204 } else { 200 }
  refusal: Int? = if not is_allowed {
    403
  } else if lacks_revision {
    400
  } else if is_valid {
    none
  } else {
    409
  }

  expect reply.status() == (refusal else success)
  chart.revision += 1
  if reply.status() == 200 { @charts[id] = chart }
  if reply.status() == 204 { @charts.retain((other, _) => other != id) }
  reply.status()
}

// The ids of the dataset's charts that aren't on its newest table.
fn Desk.behind(self, dataset: Int) -> List<Int> {
  @charts.keys().filter(id => {
    on = @charts[id].table_id
    @tables[on].dataset == dataset and @newest_beside(on) != on
  })
}

// It lists most of the charts, even those of the other dataset, and mostly at their own revisions.
// It returns what became of each chart, or else the status.
fn Desk.update_dataset(edit self, reporter: TestClient, edit rng: Rng) -> List<Text> {
  table_id = any_of(@tables.keys(), edit rng)
  (dataset, newest) = (@tables[table_id].dataset, @newest_beside(table_id))
  onto = if rng.below(6) == 0 { any_of(@tables.keys(), edit rng) } else { newest }
  is_editor = rng.below(2) > 0
  var seen = List<(Int, Int)>()
  for id, chart in @charts {
    if rng.below(4) == 0 { continue }
    seen.push((id, if rng.below(4) == 0 { chart.revision - 1 } else { chart.revision }))
  }

  client = if is_editor { editor() } else { reporter }
  reply = client.post("/datasets/{dataset}/update", desk.approval(onto, seen))
  if onto != newest {
    expect reply.status() == 409
    return ["409"]
  }

  var updated = List<(Int, Int)>(), left = List<(Int, Text)>()
  for id in @behind(dataset) {
    chart = @charts[id]
    if not @is_safe(chart) {
      left.push((id, "needs_attention"))
    } else if chart.is_published and not is_editor {
      left.push((id, "needs_editor"))
    } else if seen.has((id, chart.revision)) {
      @charts[id] = Chart { ..chart, table_id: newest, revision: chart.revision + 1 }
      updated.push((id, chart.revision + 1))
    } else {
      left.push(
        (id, if seen.any(listed => listed.0 == id) { "stale_revision" } else { "not_reviewed" })
      )
    }
  }

  expect reply.status() == 200 and reply.body == desk.report(newest, updated, left)
  updated.map(_ => Text("updated")) + left.map(((_, reason)) => copy reason)
}

// ## Comparing

fn Desk.expect_same_charts(self) {
  listed = editor().get("/charts")
  expect listed.int_at("items.size") == @charts.size
  for at, id in @charts.keys() {
    chart = @charts[id]
    expect listed.int_at("items.{at}.id") == id
    expect listed.int_at("items.{at}.revision") == chart.revision
    expect listed.json_at("items.{at}.is_published") == "{chart.is_published}"

    drawn = editor().get("/charts/{id}/drawing")
    on = @tables[chart.table_id]
    rates = on.rates
    expect drawn.json_at("series.0.unit") == if on.unit == "" { "null" } else { `"%"` }
    expect drawn.int_at("table_id") == chart.table_id and drawn.int_at("rows.size") == rates.size
    for place, region in rates.keys() {
      expect drawn.text_at("rows.{place}.key") == region
      expect drawn.text_at("rows.{place}.values.0") == "{rates[region]}000"
      expect drawn.int_at("rows.{place}.notes.size") == if region == chart.noted { 1 } else { 0 }
      if region == chart.noted {
        expect drawn.text_at("rows.{place}.notes.0.text") == on.cell(region)
      }
    }
  }
}

fn Desk.expect_same_tables(self, dataset: Int) {
  newest_first = @tables.values().filter(own => own.dataset == dataset).reversed()
  listed = editor().get("/datasets/{dataset}/tables")
  for at, own in newest_first.first_items(20) {
    for name, value in own.options {
      expect listed.json_at("items.{at}.reading.{name}")
        == if value == "" { "null" } else { json.quote(value) }
    }

    expect listed.int_at("items.{at}.rows_skipped") == own.file().lines().size - 1 - own.rates.size
  }
}

fn Desk.expect_same_review(self, dataset: Int) {
  behind = @behind(dataset)
  found = editor().get("/datasets/{dataset}/review")
  expect found.int_at("items.size") == behind.size
  for at, id in behind.sorted_by(id => @charts[id].table_id) {
    chart = @charts[id]
    expect found.int_at("table_id") == @newest_beside(chart.table_id)
    expect found.int_at("items.{at}.id") == id
    expect found.int_at("items.{at}.on_table_id") == chart.table_id
    expect found.int_at("items.{at}.revision") == chart.revision
    expect found.json_at("items.{at}.is_published") == "{chart.is_published}"
    expect (found.text_at("items.{at}.status") == "safe") == @is_safe(chart)
  }
}

// Adds each step and its status to `outcomes`.
fn compare_with_model(seed: u64, edit outcomes: Set<Text>) {
  var rng = random.new(seed), model = Desk {}
  with_dataset(ann => {
    expect ann.post("/datasets", `{"name":"Rents"}`).int_at("id") == 2
    for _ in 0..170 {
      if model.charts.is_empty() or rng.below(5) < 2 {
        step = TableStep.all[rng.below(TableStep.all.size)]
        outcomes.add("table {step.name} {model.use_table(step, ann, edit rng)}")
      } else if rng.below(6) == 0 {
        for outcome in model.update_dataset(ann, edit rng) { outcomes.add("dataset {outcome}") }
      } else {
        step = chart_steps[rng.below(chart_steps.size)]
        outcomes.add("chart {step.name} {model.change_chart(step, ann, edit rng)}")
      }

      model.expect_same_charts()
      for dataset in 1..=2 { model.expect_same_review(dataset) }
    }

    for dataset in 1..=2 { model.expect_same_tables(dataset) }
  })
}

test "the server agrees with a plain model of its tables and charts" {
  set_time_limit(5m)
  var outcomes = Set<Text>()
  for seed in 1..=4 { compare_with_model(u64(seed), edit outcomes) }

  // Runs in which a step always worked, or never did, would show little.
  for step in ["rewrite", "publish", "unpublish", "update"] {
    for status in [200, 403, 409] { expect outcomes.has("chart {step} {status}") }
  }

  for status in [204, 400, 403, 409] { expect outcomes.has("chart delete {status}") }

  for outcome in [
    "updated", "needs_attention", "needs_editor", "not_reviewed", "stale_revision", "409",
  ] {
    expect outcomes.has("dataset {outcome}")
  }

  for step in ["correct", "delete"] {
    for status in [204, 409] { expect outcomes.has("table {step} {status}") }
  }
}
