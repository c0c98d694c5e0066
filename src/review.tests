import keys
import random
import server/row_ids { Id }
import server/scenarios
import ./access { Charts }
import ./desk {
  add_draft, add_published, chart_body, february, january, rate_chart, reviewed, update, upload,
  with_january,
}
import ./matching { Corrections }
import ./samples { Sample, spelled_in }

with scenarios, Keys, keys.KeyChecks = desk.test_keys()

fn examined(chart: Definition, before: Sample, after: Sample, fixes: Corrections) -> Finding {
  stored = Chart {
    id: Id<Charts>(7),
    title: "Out of work",
    table_id: 1,
    is_published: true,
    revision: 2,
    definition: json.AsText(chart),
  }

  examine(stored, samples.side_by_side(before.grid(), after.grid(), fixes))
}

// The cells under notes and claims whose text differs, each once.
fn plain_changes(chart: Definition, before: Sample, after: Sample) -> List<ChangedCell> {
  var changes = List<ChangedCell>()
  for old_row in before.keys() {
    for old_column in before.columns {
      is_cited = chart.annotations.any(note => note.row == old_row and note.column == old_column)
        or chart.claims.any(said => said.row == old_row and said.column == old_column)
      row = spelled_in(after.keys(), old_row) else continue
      column = spelled_in(after.columns, old_column) else continue
      (was, now) = (before.cell(old_row, old_column), after.cell(row, column))
      if is_cited and was != now {
        changes.push(ChangedCell { row, column, before: was, after: now })
      }
    }
  }

  changes
}

test "the review's counts and changed values are what a reader of both tables would find" (
  seed: u64,
) {
  // With only two different values, no column is matched by its values.
  values: List<Text> = ["1", "1.0", "2", ""]
  var rng = random.new(seed)
  for _ in 0..100 {
    before = samples.first_table(["Rate", "Count", "Total"], values, edit rng)
    after = samples.revision_of(before, ["Rate", "COUNT", "Share"], values, edit rng)
    chart = samples.chart_on(before, edit rng)
    found = examined(chart, before, after, Corrections {})

    (was, now) = (before.shown_by(chart), after.shown_by(found.definition))
    expect found.rows_lost == was.count(key => spelled_in(now, key) is none)
    expect found.rows_gained == now.count(key => spelled_in(was, key) is none)
    expect found.problems.has(:no_matched_rows) == was.all(key => spelled_in(now, key) is none)

    changes = plain_changes(chart, before, after)
    expect found.changed_values.size == changes.size
    expect Set.of(found.changed_values) == Set.of(changes)
  }
}

test "a row that's matched by hand is neither lost nor gained, and its change is shown" {
  before = Sample { columns: ["Area", "Rate"], rows: [["East", "5"], ["West", "4"]] }
  after = Sample { columns: ["Area", "Share"], rows: [["Wales", "4"], ["Eastern", "6"]] }
  chart = json.decode<Definition>(
    `{"kind":"bar","series":["Rate"],"claims":[{"row":"East","column":"Rate","is":{"above":4}}]}`
  )
  fixes = json.decode<Corrections>(`{"rows":{"East":"Eastern"},"columns":{"Rate":"Share"}}`)

  found = examined(chart, before, after, fixes)
  expect found.status is :safe and found.rows_lost == 1 and found.rows_gained == 1
  expect found.renamed_rows == [Rename { from: "East", to: "Eastern", by: :hand }]
  expect found.changed_values
    == [ChangedCell { row: "Eastern", column: "Share", before: "5", after: "6" }]
}

test "the review is paged and filtered, and keeps to its own dataset" {
  with_january(ann => {
    add_published()
    _ = add_draft(ann)
    _ = ann.post("/datasets", `{"name":"Rents"}`)
    expect ann.get("/datasets/2/review").int_at("items.size") == 0
    _ = ann.post("/datasets/2/tables", january, :text)
    expect ann.post("/charts", chart_body(rate_chart, table_id: 2)).status() == 201
    _ = upload(ann, february)

    expect reviewed().int_at("items.size") == 2
    expect reviewed("?is_published=true").int_at("items.size") == 1
    expect reviewed("?after={reviewed("?limit=1").text_at("next")}").int_at("items.0.id") == 2
    expect update(ann, 2, revision: 1, table_id: 3).status() == 200
  })
}
