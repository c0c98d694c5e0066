import keys
import random
import server/scenarios
import ../desk {
  add_draft, add_published, chart_body, editor, expect_held_back, noted_chart, reviewed, update,
  upload, with_dataset,
}
import ../matching { Corrections }
import ../notation { Unit }
import ../readings { Reading }
import ../samples { Sample, some_of }

with scenarios, Keys, keys.KeyChecks = desk.test_keys()

test "a chart is held back, even as a draft, when its figures have another unit" {
  chart = noted_chart("North")
  with_dataset(ann => {
    _ = upload(ann, "Region,Rate,Pay|North,7.1,5|South,4.0,6")
    add_published(chart)
    _ = add_draft(ann, chart)
    _ = upload(ann, "Region,Rate,Pay|North,7.1%,£5|South,4.0,£6", "?numbers=point")
    for id in 1..=2 {
      expect_held_back(id, [`{"problem":"unit_changed","column":"Rate","before":null,"after":"%"}`])
    }

    expect editor().put("/charts/1", chart_body(chart, table_id: 2, revision: 2)).status() == 200
    expect ann.delete("/charts/2").status() == 204
    _ = upload(ann, "Region,Rate|North,0.071|South,0.04")
    expect reviewed().json_at("items.0.problems")
      == `[{"problem":"unit_changed","column":"Rate","before":"%","after":null}]`
    _ = upload(ann, "Region,Rate|North,£7|South,€4")
    expect reviewed().json_at("items.0.problems")
      == `[{"problem":"not_a_number","row":"North","column":"Rate"}]`
  })
}

test "a column is matched by its numbers whatever their unit, and no correction clears a change" {
  revised = `Region,Wage|North,"41,000"|South,900|East,"12,500"`
  renamed = `[{"from":"Pay","to":"Wage","by":"values"}]`
  problem = `{"problem":"unit_changed","column":"Wage","before":null,"after":"£"}`
  with_dataset(ann => {
    _ = upload(ann, "Region,Pay|North,41000|South,900|East,12500")
    add_published(noted_chart("North", series: "Pay"))
    _ = upload(ann, revised, "?numbers=point")
    found = reviewed()
    expect found.text_at("items.0.status") == "safe"
    expect found.json_at("items.0.renamed_columns") == renamed
    expect found.json_at("items.0.changed_values")
      == `[{"row":"North","column":"Wage","before":"41000","after":"41,000"}]`

    _ = upload(ann, revised.replace("900", "£900"))
    expect reviewed().json_at("items.0.renamed_columns") == renamed
    expect_held_back(1, [problem])
    expect ann.put("/tables/1/corrections", `{"columns":{"Pay":"Wage"}}`).status() == 204
    expect_held_back(1, [problem])
  })
}

test "a note on a word doesn't hold its chart back for its unit" {
  with_dataset(ann => {
    _ = upload(ann, "Region,Rate,Pay|North,7,7%|South,4,4%", "?numbers=point")
    add_published(noted_chart("North", column: "Pay"))
    _ = upload(ann, "Region,Rate,Pay|North,7,£7|South,4,€4")
    expect reviewed().json_at("items.0.changed_values")
      == `[{"row":"North","column":"Pay","before":"7%","after":"£7"}]`
    expect update(editor(), 1).status() == 200
  })
}

// ## A plain model

// The unit of a column of "1", "2%", "£3" and other cells, or none if it has no numbers.
fn plain_unit(data: Sample, column: Str) -> Unit?? {
  cells = data.keys().map(key => data.cell(key, column))
  match (cells.has("2%"), cells.has("£3")) {
    (true, false) => some(some(Unit.percent))
    (false, true) => some(some(Unit.pound))
    else => if cells.has("1") { some(none) } else { none }
  }
}

const has_units: Reading = Reading { numbers: :point }

test "each changed unit under a series, a note or a claim is listed once, and no other" (
  seed: u64,
) {
  var rng = random.new(seed), listed = 0
  for _ in 0..100 {
    values = some_of(["1", "2%", "£3", "[x]", "<4%"], 2, edit rng)
    before = samples.first_table(["Rate", "Count", "Total"], values, edit rng)
    revised = some_of(["1", "2%", "£3", "[x]", "<4%"], 2, edit rng)
    after = samples.first_table(["Rate", "COUNT", "Share"], revised, edit rng)
    chart = samples.chart_on(before, edit rng)
    fixes = Corrections { columns: Map.of_pairs([("Total", some("Share"))]) }

    tables = samples.side_by_side(before.grid(has_units), after.grid(has_units), fixes)
    var expected = List<Problem>()
    for name in before.columns {
      is_measured = chart.series.has(name)
        or chart.annotations.any(note => note.column == name)
        or chart.claims.any(said => said.column == name)
      column = tables.matches.columns.target(name) else continue
      was = plain_unit(before, name) else continue
      now = plain_unit(after, column) else continue
      if is_measured and was != now {
        expected.push(:unit_changed(ChangedUnit { column, before: was, after: now }))
      }
    }

    found = moving.plan(chart, tables).problems.filter(problem => problem is :unit_changed(_))
    expect found.size == expected.size and Set.of(found) == Set.of(expected)
    listed += found.size
  }

  expect listed > 0
}
