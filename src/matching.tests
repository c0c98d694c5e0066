import random { Rng }
import ./samples { Sample, one_of, read, spelled_in }

fn matched(before: Str, after: Str, corrections: Str = "\{}") -> Matching {
  between(read(before), read(after), json.decode<Corrections>(corrections))
}

fn Pairs.summary(self) -> Text {
  @matches.map((from, found) => "{from}>{found.to} by {found.by.name}").sorted().join(", ")
}

test "rows are matched by key, whatever their order, case or values" {
  rows = matched("Area,N|North,1|South,2|West,3", "Area,N|SOUTH,1|Wales,3|North,2").rows
  expect rows.summary() == "North>North by name, South>SOUTH by name"
}

test "a correction matches a renamed row" {
  rows = matched("Area|West", "Area|Wales", `{"rows":{"West":"Wales"}}`).rows
  expect rows.summary() == "West>Wales by hand"
}

test "a correction can't move a row that's still there, or merge two" {
  corrections = each(`{"rows":{"North":"Wales"}}`, `{"rows":{"West":"North"}}`)
  rows = matched("Area|North|West", "Area|Wales|North", corrections).rows
  expect rows.summary() == "North>North by name"
}

test "columns are matched by name, and not by position" {
  columns = matched("Area,Jobless rate,N|a,1,2", "Area,Total,jobless_rate|a,3,4").columns
  expect columns.summary() == "Area>Area by name, Jobless rate>jobless_rate by name"
}

test "a corrected column isn't matched by its name" {
  corrections = `{"columns":{"Rate":"Old rate"}}`
  columns = matched("Area,Rate|a,1", "Area,Rate,Old rate|a,1,2", corrections).columns
  expect columns.target("Rate") == some("Old rate")

  columns_left = matched(
    "Area,Rate|a,1",
    "Area,Rate|a,1",
    each(corrections, `{"columns":{"Rate":null}}`),
  ).columns
  expect columns_left.target("Rate") is none
}

// Returns what became of the old column Rate, which held 1 to 4 in the rows a to d.
fn rate_in(after: Str) -> Text? {
  matched("Area,Rate|a,1|b,2|c,3|d,4", after).columns.target("Rate")
}

test "a renamed column is recognized by its values, though rows move and some are revised" {
  expect rate_in("Area,Other,Jobless|d,1,4.0|c,2,3.0|b,3,2.5|a,4,1.0|e,5,9") == "Jobless"
  columns = matched("Area|a|b|c", "Region|C|B|A").columns
  expect columns.summary() == "Area>Region by values"
}

test "a column that keeps its name isn't given up for one with its old values" {
  expect rate_in("Area,Rate,Last year|a,5,1|b,6,2|c,7,3|d,8,4") == "Rate"
}

test "a rename isn't guessed from half of the rows, or from two values" {
  expect rate_in("Area,Jobless|a,1|b,2|c,5|d,6") is none
  expect rate_in("Area,Jobless|a,1|b,2") is none
  before = "Area,Rate|a,1|b,2|c,3|d,3|e,3|f,3"
  expect matched(before, "Area,N|a,1|b,2|c,3|d,9|e,9|f,9").columns.target("Rate") is none
}

test "a rename isn't guessed between columns that are mainly zeros" {
  before = "Area,Deaths|a,0|b,0|c,0|d,0|e,0|f,1|g,2|h,3"
  after = "Area,Fires|a,0|b,0|c,0|d,0|e,0|f,1|g,7|h,8"
  expect matched(before, after).columns.target("Deaths") is none
}

test "a rename isn't guessed if either side has a rival" {
  expect rate_in("Area,Men,Women|a,1,1|b,2,2|c,3,3|d,4,5") is none
  columns = matched("Area,Men,Women|a,1,1|b,2,2|c,3,3", "Area,People|a,1|b,2|c,3").columns
  expect columns.summary() == "Area>Area by name"
}

test "another year's column isn't a rename" {
  before = "Area,Seats 2024|a,1|b,2|c,3"
  expect matched(before, "Area,Seats 2026|a,1|b,2|c,3").columns.target("Seats 2024") is none
  expect matched(before, "Area,Won in 2024|a,1|b,2|c,3").columns.target("Seats 2024") is not none
}

test "a rename doesn't depend on which of a value's rows comes first" {
  // Fires only agrees with Deaths on the zeros, and on one each of the three 1s and the three 2s.
  deaths = each("a,1|b,1|c,1|d,2|e,2|f,2|g,0|h,0|i,0", "b,1|a,1|c,1|e,2|d,2|f,2|g,0|h,0|i,0")
  before = "Area,Deaths|{deaths}"
  fires = "Area,Fires|a,1|b,5|c,6|d,2|e,7|f,8|g,0|h,0|i,0"
  expect matched(before, fires).columns.target("Deaths") is none

  // Here only one of the 1s and one of the 2s were revised.
  revised = "Area,Died|a,5|b,1|c,1|d,7|e,2|f,2|g,0|h,0|i,0"
  expect matched(before, revised).columns.target("Deaths") == some("Died")
}

// ## A plain model of the rules in NOTES.md

const cells: List<Text> = ["0", "0", "1", "1.0", "2", "3", "4", "5", "6", "yes", "YES", "", "NA"]

fn meaning(cell: Str) -> Text {
  match cell {
    "1.0" => "1"
    "NA" => ""
    else => cell.lower_ascii()
  }
}

fn is_mostly_unchanged(pairs: [(Text, Text)]) -> Bool {
  2 * pairs.count(((was, now)) => was == now) > pairs.size
}

fn looks_renamed(before: Sample, from: Str, after: Sample, to: Str) -> Bool {
  if from.ends_with("2024") and to.ends_with("2026") { return false }
  pairs = before.keys()
    .filter_map(key => {
      new_key = try spelled_in(after.keys(), key)
      (meaning(before.cell(key, from)), meaning(after.cell(new_key, to)))
    })
    .filter(((was, _)) => was != "")
  values = Set.of(pairs.map(((was, _)) => was))
  kept = values.count(value => is_mostly_unchanged(pairs.filter(((was, _)) => was == value)))
  is_mostly_unchanged(pairs) and kept >= 3 and 2 * kept > values.size
}

fn plain_columns(before: Sample, after: Sample, fixes: Map<Text, Text?>) -> Map<Text, Match> {
  var found = Map<Text, Match>(), free = after.columns
  for from, fix in fixes {
    if fix is some(to) and free.find(to) is some(at) {
      found[from] = Match { to: free.remove(at), by: :hand }
    }
  }

  var lost = List<Text>()
  for from in before.columns.filter(name => not fixes.has(name)) {
    if spelled_in(free, from) is some(to) {
      found[from] = Match { to, by: :name }
      free.retain(name => name != to)
    } else {
      lost.push(from)
    }
  }

  for from in lost {
    if free.filter(to => looks_renamed(before, from, after, to)) is [only]
        and lost.count(rival => looks_renamed(before, rival, after, only)) == 1 {
      found[from] = Match { to: only, by: :values }
    }
  }

  found
}

// Some of these name a column that the new table lacks, or one that another correction names.
fn random_fixes(before: Sample, names: [Text], edit rng: Rng) -> Map<Text, Text?> {
  var fixes = Map<Text, Text?>()
  for name in before.columns[1..] {
    match rng.below(10) {
      0 => fixes[name] = none
      1 | 2 => fixes[name] = one_of(names, edit rng)
      else => {}
    }
  }

  fixes
}

test "columns are matched as the model says, in any order of rows and columns" (seed: u64) {
  new_names: List<Text> = ["Rate", "COUNT", "Share", "Seats 2026", "Won 2024"]
  var rng = random.new(seed), bases = Set<Basis>()
  for _ in 0..300 {
    before = samples.first_table(["Rate", "Count", "Total", "Seats 2024"], cells, edit rng)
    after = samples.revision_of(before, new_names, cells, edit rng)
    fixes = random_fixes(before, new_names, edit rng)
    found = between(before.grid(), after.grid(), Corrections { columns: fixes }).columns.matches
    expect found == plain_columns(before, after, fixes)
    bases.extend(found.map((_, each_match) => each_match.by))
  }

  expect bases.size == Basis.all.size
}

fn Pairs.in_capitals(self) -> Map<Text, Match> {
  Map.of_pairs(
    @matches.map((from, found) => (copy from, Match { to: found.to.upper_ascii(), by: found.by }))
  )
}

test "respelling the new table changes no match, whatever corrections were made" (seed: u64) {
  names: List<Text> = ["Rate", "Count", "Share", "Total"]
  var rng = random.new(seed)
  for _ in 0..100 {
    before = samples.first_table(names, cells, edit rng)
    after = samples.revision_of(before, names, cells, edit rng)
    fixes = Corrections {
      rows: samples.row_corrections(before, after, edit rng).rows,
      columns: random_fixes(before, names, edit rng),
    }

    found = between(before.grid(), after.grid(), fixes)
    respelled = between(before.grid(), read(after.csv().upper_ascii()), fixes)
    expect respelled.rows.matches == found.rows.in_capitals()
    expect respelled.columns.matches == found.columns.in_capitals()
  }
}
