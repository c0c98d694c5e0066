import keys
import random
import server/scenarios
import ../desk {
  add_draft, add_published, approval, chart_body, drawn_figures, editor, expect_held_back,
  expect_safe, report, upload, with_dataset,
}
import ../samples { problems_called }

with scenarios, Keys, keys.KeyChecks = desk.test_keys()

test "a line chart is held back, even as a draft, when its rows come in another order" {
  (line, order_changed) = (`{"kind":"line","series":["Rate"]}`, `{"problem":"order_changed"}`)
  with_dataset(ann => {
    _ = upload(ann, "Month,Rate|Jan,1|Feb,2|Mar,3|Apr,4")
    add_published(line)
    add_published(`{"kind":"line","series":["Rate"],"rows":{"only":["Mar","Feb"]}}`)
    add_published(line.replace("line", "bar"))
    _ = add_draft(ann, line)

    _ = upload(ann, "Month,Rate|Apr,4|Feb,2|Jan,1|Mar,3")
    for id in [1, 4] { expect_held_back(id, [order_changed]) }
    expect_safe([2, 3])
    expect editor().post("/datasets/1/update", approval(2, [(1, 2)])).body == report(
      2,
      [],
      [(1, "needs_attention"), (2, "not_reviewed"), (3, "not_reviewed"), (4, "needs_attention")],
    )

    _ = upload(ann, "Month,Rate|feb,2|Mar,3|Apr,4|May,5")
    expect_safe([1])

    _ = upload(ann, "Month,Rate|Apr,4|Mar,3|Feb,2|Jan,1")
    for id in 1..=2 { expect_held_back(id, [order_changed]) }
    expect editor().put("/charts/1", chart_body(line, table_id: 4, revision: 2)).status() == 200
    expect drawn_figures() == ["[null]", `["4"]`, `["3"]`, `["2"]`, `["1"]`]
  })
}

test "a line is held back just if two of its points would swap places, and no other kind is" (
  seed: u64,
) {
  var rng = random.new(seed), verdicts = Set<Bool>()
  for _ in 0..200 {
    before = samples.first_table(["Rate"], ["1", ""], edit rng)
    after = samples.revision_of(before, ["Rate"], ["1", ""], edit rng)
    var chart = samples.chart_on(before, edit rng)
    chart.kind = [definition.Kind.line, :line, :line, :bar, :scatter, :map][rng.below(6)]
    fixes = samples.row_corrections(before, after, edit rng)
    tables = samples.side_by_side(before.grid(), after.grid(), fixes)

    points =
      before.shown_by(chart).filter_map(key => tables.matches.rows.target(key).map(row => copy row))
    is_scrambled = chart.kind is :line and points != after.keys().filter(key => points.has(key))
    expect problems_called("order_changed", moving.plan(chart, tables).problems)
      == if is_scrambled { [`{"problem":"order_changed"}`] } else { [] }
    if chart.kind is :line { verdicts.add(is_scrambled) }
  }

  expect verdicts.size == 2
}
