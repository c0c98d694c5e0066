import json
import keys
import random
import server/scenarios
import ../claims { Claim }
import ../desk {
  add_draft, add_published, chart_body, editor, expect_held_back, expect_safe, upload, with_dataset,
}
import ../samples { one_of, problems_called }

with scenarios, Keys, keys.KeyChecks = desk.test_keys()

test "a chart is held back, even as a draft, when a figure that its claim compared is gone" {
  compares = `
    {"kind":"bar","series":["Rate"],"claims":[{"row":"North","column":"Rate","is":"highest"},
    {"row":"East","column":"Rate","is":"below_average"}]}
    `
  incomplete = `{"problem":"comparison_incomplete","column":"rate","rows_missing":1}`
  with_dataset(ann => {
    _ = upload(ann, "Region,Rate,Pay|North,7,1|South,4,2|East,5,3|West,,4", "?numbers=point")
    add_published(compares)
    add_published(
      `{"kind":"bar","series":["Rate"],"claims":[{"row":"North","column":"Rate","is":{"above":6}}]}`
    )
    add_published(`
      {"kind":"bar","series":["Rate"],"rows":{"except":["South"]},
      "claims":[{"row":"North","column":"Rate","is":"highest"}]}
      `)
    _ = add_draft(ann, compares)

    _ = upload(ann, "Region,rate,Pay|North,7,1|South,[x],2|East,5,3")
    for id in [1, 4] { expect_held_back(id, [incomplete]) }
    expect_safe([2, 3])

    _ = upload(ann, "Region,rate,Pay|North,7,1|East,5,3")
    expect_held_back(1, [incomplete])
    expect_safe([2])
    expect_held_back(3, [`{"problem":"unmatched_row","row":"South"}`])

    _ = upload(ann, "Region,Rate,Pay|North,7,|South,4,|East,5,|Wales,6,1")
    expect_safe([1, 2, 3, 4])

    // Someone who has looked can put it on a table that lacks the figure.
    expect editor()
        .put("/charts/1", chart_body(compares.replace("Rate", "rate"), 3, revision: 2))
        .status()
      == 200
  })
}

test "each column that a claim compares has a count of the figures that it lost, and no other does" (
  seed: u64,
) {
  values: List<Text> = ["1", "2", "2", "2", "", "NA", "<5"]
  compared: List<Text> = [`"highest"`, `"lowest"`, `"above_average"`, `"below_average"`]
  relations = compared + [`{"above":1}`, `{"below":1}`, `{"equals":1}`]
  var rng = random.new(seed), listed = 0
  for _ in 0..200 {
    before = samples.first_table(["Rate", "Count", "Total"], values, edit rng)
    after = samples.revision_of(before, ["Rate", "COUNT", "Share"], values, edit rng)
    var chart = samples.chart_on(before, edit rng), columns = Set<Text>()
    for edit said in chart.claims {
      relation = one_of(relations, edit rng)
      said.relation = json.decode<Claim>(`{"row":"","column":"","is":` + relation + "}").relation
      if compared.has(relation) { columns.add(said.column) }
    }

    fixes = samples.row_corrections(before, after, edit rng)
    tables = samples.side_by_side(before.grid(), after.grid(), fixes)
    var expected = List<Text>()
    for name in columns {
      column = tables.matches.columns.target(name) else continue
      figures = before.shown_by(chart).filter(key => before.cell(key, name) is "1" | "2")
      kept = figures.count(key => {
        tables.matches.rows.target(key) is some(row) and after.cell(row, column) is not "" | "NA"
      })

      if kept == figures.size { continue }
      problem = json.object().put("problem", "comparison_incomplete").put("column", column)
      expected.push(problem.put("rows_missing", figures.size - kept).finish())
    }

    found = problems_called("comparison_incomplete", moving.plan(chart, tables).problems)
    expect found.sorted() == expected.sorted()
    listed += found.size
  }

  expect listed > 0
}
