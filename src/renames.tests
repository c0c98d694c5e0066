import random
import ./samples { Sample, one_of, some_of, spelled_in }

// The table's columns that have more than half of those values.
fn Sample.holders_of(self, wanted: Set<Text>) -> List<Text> {
  @columns.filter(column => {
    at = @columns.find(column) else panic("it's one of them")
    held = @rows.map(cells => cells[at])
    2 * wanted.count(value => spelled_in(held, value) is not none) > wanted.size
  })
}

// The column that has the key column's name, or else a new one, if in each table just one column
// has most of its values.
fn plain_key(name: Str, before: Sample, after: Sample) -> Text? {
  if spelled_in(after.columns, name) is some(column) { return column }
  wanted = Set.of(before.keys().map(key => before.cell(key, name)))
  [only] = after.holders_of(wanted) else return none
  is_new = spelled_in(before.columns, only) is none
  if is_new and before.holders_of(wanted).size == 1 { only } else { none }
}

test "a key is found as the model says, whether it has one column or two" (seed: u64) {
  values: List<Text> = ["a", "A", "b", "B", "c", "d", "e", "f", "2025", "2026"]
  var rng = random.new(seed), found_by_values = 0, unclear = 0
  for _ in 0..400 {
    before = samples.first_table(["Year"], ["2024", "2025", "2026"], edit rng)
    key_columns = before.columns[..1 + rng.below(2)]
    columns = some_of(["AREA", "year", "Region", "Period"], 2, edit rng)
    rows = List.filled_by(1 + rng.below(12), _ => columns.map(_ => one_of(values, edit rng)))
    after = Sample { columns, rows }

    previous = samples.read(before.csv(), key_columns)
    found = find_key(previous, sheets.read_sheet(after.csv()))
    expected = key_columns.filter_map(name => plain_key(name, before, after))
    if expected.size < key_columns.size {
      expect found is none
      unclear += 1
    } else {
      expect found == some(expected)
      if expected.has("Region") or expected.has("Period") { found_by_values += 1 }
    }
  }

  expect found_by_values > 0 and unclear > 0
}

test "a chosen key's columns keep their earlier places, and new ones fill the rest in order" {
  expect in_earlier_order(["To", "From"], []) == ["To", "From"]
  expect in_earlier_order(["To", "From"], [["From", "To", "Year"]]) == ["To", "From"]
  expect in_earlier_order(["A", "B", "year"], [["Year", "From", "To"]]) == ["year", "A", "B"]
  expect in_earlier_order(["To", "From"], [["To", "Year"], ["From", "To"]]) == ["From", "To"]
  expect in_earlier_order(["To", "From"], [["From", "To"], ["To", "From"]]) == ["From", "To"]
}

test "ordering a key loses no column, even one that's named twice" (seed: u64) {
  names: List<Text> = ["From", "from", "To", "Year", ""]
  var rng = random.new(seed)
  keys = List.filled_by(4, _ => List.filled_by(rng.below(4), _ => one_of(names, edit rng)))
  expect in_earlier_order(keys[0], keys[1..]).sorted() == keys[0].sorted()
}

// Each team's row names another, which may or may not have a row of its own.
test "a revision is keyed by its teams or refused, and never by their opponents" (seed: u64) {
  teams: List<Text> = ["a", "b", "c", "d", "e", "f"]
  var rng = random.new(seed), accepted = 0
  for _ in 0..200 {
    (own, other) = (some_of(teams, 2, edit rng), one_of(["Opponent", "Versus"], edit rng))
    before = Sample {
      columns: ["Team", "Opponent"],
      rows: own.map(team => [team, one_of(teams, edit rng)]),
    }

    // The teams may be reworded. If Opponent is renamed, only its values show what it is.
    suffix = one_of(["", " United"], edit rng)
    after = Sample {
      columns: [other, "Club"],
      rows: before.rows.map(cells => [
        if other == "Versus" { cells[1] } else { one_of(teams, edit rng) },
        cells[0] + suffix,
      ]),
    }

    if find_key(before.grid(), sheets.read_sheet(after.csv())) is some(key) {
      expect key == ["Club"]
      accepted += 1
    }
  }

  expect accepted > 0
}
