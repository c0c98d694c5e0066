// Each table's lines are separated by bars, and its first column is the key.
fn read(lines: Str) -> Grid {
  sheet = grid.read_sheet(lines.replace("|", "\n"))
  key = copy sheet.columns[..1]
  sheet.keyed_by(key)
}

fn matched(before: Str, after: Str, corrections: Str = "\{}") -> Matching {
  between(read(before), read(after), json.decode<Corrections>(corrections))
}

fn Pairs.summary(self) -> Text {
  @matches.map((from, found) => "{from}>{found.to} by {found.by.name}").sorted().join(", ")
}

test "rows are matched by key, whatever their order, case or values" {
  rows = matched("Area,N|North,1|South,2|West,3", "Area,N|SOUTH,1|Wales,3|North,2").rows
  expect rows.summary() == "North>North by name, South>SOUTH by name"
}

test "a correction matches a renamed row" {
  rows = matched("Area|West", "Area|Wales", `{"rows":{"West":"Wales"}}`).rows
  expect rows.summary() == "West>Wales by hand"
}

test "a correction can't move a row that's still there, or merge two" {
  corrections = each(`{"rows":{"North":"Wales"}}`, `{"rows":{"West":"North"}}`)
  rows = matched("Area|North|West", "Area|Wales|North", corrections).rows
  expect rows.summary() == "North>North by name"
}

test "columns are matched by name, and not by position" {
  columns = matched("Area,Jobless rate,N|a,1,2", "Area,Total,jobless_rate|a,3,4").columns
  expect columns.summary() == "Area>Area by name, Jobless rate>jobless_rate by name"
}

test "a corrected column isn't matched by its name" {
  corrections = `{"columns":{"Rate":"Old rate"}}`
  columns = matched("Area,Rate|a,1", "Area,Rate,Old rate|a,1,2", corrections).columns
  expect columns.target("Rate") == some("Old rate")

  columns_left = matched(
    "Area,Rate|a,1",
    "Area,Rate|a,1",
    each(corrections, `{"columns":{"Rate":null}}`),
  ).columns
  expect columns_left.target("Rate") is none
}
