import ./samples
import ./selection { Selection }

// The rows are named 0, 1, 2 and so on, and the claim is about row 0.
fn holds_of_first(relation: Relation, cells: [Text], shown: Selection = :all) -> Bool {
  var file = "Key,Rate|"
  for at, cell in cells { file.add("{at},{cell}|") }
  data = samples.read(file)
  Claim { row: "0", column: "Rate", relation }.holds(data, shown)
}

fn figure(text: Str) -> Figure { Figure.read(text) else panic("that's a number") }

test "a tie is neither highest nor lowest" {
  expect holds_of_first(:highest, ["10", "9.99", "-11"])
  expect holds_of_first(:lowest, ["-11", "10", "9.99"])
  expect not holds_of_first(each(Relation.highest, Relation.lowest), ["10", "10.0"])
}

test "a value that equals the average is neither above nor below it" {
  expect not holds_of_first(each(Relation.above_average, Relation.below_average), [
    "0.2", "0.1", "0.3",
  ])
  expect holds_of_first(:above_average, ["0.20000000000000000001", "0.1", "0.3"])
  expect not holds_of_first(:above_average, ["5"])
}

test "blank cells are left out, and aren't zeros" {
  expect holds_of_first(:lowest, ["4", "", "6"])
  expect holds_of_first(:below_average, ["4", "n/a", "6"])
}

test "nothing holds of a cell with no number, or against words" {
  relation = each(Relation.highest, Relation.lowest, Relation.above_average, Relation.below_average)
  expect not holds_of_first(relation, [each("", "<5"), "1", "2"])
  expect not holds_of_first(relation, [each("0", "9"), "1", "\"1,234\""])
}

test "only the rows that are shown are compared" {
  cells: List<Text> = ["7", "5", "12"]
  expect not holds_of_first(:highest, cells)
  expect holds_of_first(:highest, cells, :except(Set.of(["2"])))
  expect holds_of_first(:above_average, cells, :only(Set.of(["0", "1"])))
}

test "a value is compared with a figure exactly" {
  expect holds_of_first(:equals(figure("7.10")), ["7.1", "words"])
  expect holds_of_first(:above(figure("7")), ["7.1"])
    and holds_of_first(:below(figure("8")), ["7.1"])
  expect not holds_of_first(each(Relation.above(figure("7")), Relation.below(figure("7"))), ["7"])
}

test "a claim's figure may be sent as a number or as text" {
  sent = `{"row":"North","column":"Rate","is":{"above":7.50}}`
  expect json.encode(json.decode<Claim>(sent)) == sent.replace("7.50", `"7.50"`)
  expect json.try_decode<Claim>(sent.replace("7.50", `"lots"`)) is none
}

test "it agrees with plain arithmetic" (own: i8, others: List<i8>) {
  all = [Int(own)] + others.map(other => Int(other))
  cells = all.map(n => "{n}e-1")
  expect holds_of_first(:highest, cells) == others.all(other => other < own)
  expect holds_of_first(:lowest, cells) == others.all(other => other > own)
  expect holds_of_first(:above_average, cells) == (Int(own) * all.size > all.sum())
  expect holds_of_first(:below_average, cells) == (Int(own) * all.size < all.sum())
}
