import keys
import random
import server/scenarios { Reply, TestClient }
import ./desk {
  add_published, editor, expect_row_numbers_refused, insert_old_table, noted_chart, noted_labels,
  reviewed, table_count, update, upload, with_dataset, with_january,
}
import ./samples { Sample, one_of, read, some_of, spelled_in }

with scenarios, Keys, keys.KeyChecks = desk.test_keys()

test "a table is keyed by its first column, or by those that are named" {
  with_january(ann => {
    expect ann.get("/tables/1").json_at("rows.1")
      == `{"key":"South","cells":["South","4.0","38000"]}`
    expect upload(ann, "Year,Area|2026,North", "?key=Area&key=Year").status() == 201
    expect ann.get("/tables/2").text_at("rows.0.key") == "North / 2026"

    listed = ann.get("/datasets/1/tables")
    expect listed.int_at("items.0.id") == 2 and listed.int_at("items.1.row_count") == 5
  })
}

// ## A key that the reporter names

test "a chosen key's columns keep their earlier places, and new ones fill the rest in order" {
  expect in_earlier_order(["To", "From"], []) == ["To", "From"]
  expect in_earlier_order(["To", "From"], [["From", "To", "Year"]]) == ["To", "From"]
  expect in_earlier_order(["A", "B", "year"], [["Year", "From", "To"]]) == ["year", "A", "B"]
  expect in_earlier_order(["To", "From"], [["To", "Year"], ["From", "To"]]) == ["From", "To"]
  expect in_earlier_order(["To", "From"], [["From", "To"], ["To", "From"]]) == ["From", "To"]
}

test "ordering a key loses no column, even one that's named twice" (seed: u64) {
  names: List<Text> = ["From", "from", "To", "Year", ""]
  var rng = random.new(seed)
  keys = List.filled_by(4, _ => List.filled_by(rng.below(4), _ => one_of(names, edit rng)))
  expect in_earlier_order(keys[0], keys[1..]).sorted() == keys[0].sorted()
}

test "a note stays on its route when a revision names the key's columns in another order" {
  with_dataset(ann => {
    _ = upload(ann, "From,To,Trips|Leeds,Hull,90|Hull,Leeds,40", "?key=From&key=To")
    add_published(noted_chart("Leeds / Hull", series: "Trips"))
    _ = upload(ann, "To,From,Trips|Hull,Leeds,91|Leeds,Hull,40", "?key=To&key=From")
    expect update(editor(), 1).status() == 200
    drawn = ann.get("/charts/1/drawing")
    expect drawn.text_at("rows.0.key") == "Leeds / Hull"
    expect drawn.text_at("rows.0.notes.0.text") == "At 91"
  })
}

// Every route between three towns, with its own number of trips. The rows and columns are shuffled.
fn routes_file(from: Str, to: Str, edit rng: random.Rng) -> Text {
  var rows = List<List<Text>>(), order: List<Int> = [0, 1, 2, 3]
  for start in 1..=3 {
    for end in 1..=3 {
      rows.push(["Town {start}", "Town {end}", "r{start}{end}", "{start}{end}"])
    }
  }

  rng.shuffle(edit rows)
  rng.shuffle(edit order)
  rows.insert(0, [from, to, "Code", "Trips"])
  rows.map(cells => order.map(at => copy cells[at]).join(",")).join("|")
}

test "a note never changes route, whatever order each revision's key is named in" (seed: u64) {
  var rng = random.new(seed)
  with_dataset(ann => {
    _ = upload(ann, routes_file("From", "To", edit rng), "?key=From&key=To")
    add_published(`
      {"kind":"bar","series":["Trips"],
      "annotations":[{"row":"Town 1 / Town 2","column":"Trips","text":"{value}"}],
      "rows":{"only":["Town 1 / Town 2"]}}
      `)

    // A revision may rename one of the two columns, or follow a table that has another key.
    for _ in 0..3 {
      (from, to) = [("From", "To"), ("FROM", "to"), ("Origin", "To"), ("From", "End")][rng.below(4)]
      file = routes_file(from, to, edit rng)
      if rng.below(3) == 0 { expect upload(ann, file, "?key=Code").status() == 201 }
      query = if rng.below(2) == 0 { "?key={from}&key={to}" } else { "?key={to}&key={from}" }
      newest = upload(ann, file, query).int_at("id")
      revision = ann.get("/charts/1").int_at("revision")
      expect update(editor(), 1, revision, newest).status() == 200
      expect ann.get("/charts/1/drawing").text_at("rows.0.notes.0.text") == "12"
    }
  })
}

// ## Finding the last key in a revision

test "a replacement is keyed like the last table, even if that column was renamed and moved" {
  with_january(ann => {
    expect upload(ann, "Rate,region|1,North|2,South|3,East").text_at("key_columns.0") == "region"
    expect upload(ann, "Rate,Area|1,East|2,North|3,Wales").text_at("key_columns.0") == "Area"
    for unclear in ["From,To|East,North|North,East", "Code|E1|N1"] {
      expect upload(ann, unclear).text_at("reason").contains("?key=")
    }
  })
}

test "a revision whose key is reworded isn't keyed by another column that has the old keys" {
  with_dataset(ann => {
    _ = upload(ann, "Team,Opponent,Goals|Leeds,Hull,3|Hull,Leeds,0")
    refused = upload(ann, "Club,Opponent,Goals|Leeds United,Hull,3|Hull City,Leeds,0")
    expect refused.status() == 400 and refused.text_at("reason").contains("?key=")
    expect table_count() == 1
  })
}

// The table's columns that have more than half of those values.
fn Sample.holders_of(self, wanted: Set<Text>) -> List<Text> {
  @columns.filter(column => {
    at = @columns.find(column) else panic("it's one of them")
    held = @rows.map(cells => cells[at])
    2 * wanted.count(value => spelled_in(held, value) is not none) > wanted.size
  })
}

// The column that has the key column's name, or else a new one, if in each table just one column
// has most of its values.
fn plain_key(name: Str, before: Sample, after: Sample) -> Text? {
  if spelled_in(after.columns, name) is some(column) { return column }
  wanted = Set.of(before.keys().map(key => before.cell(key, name)))
  [only] = after.holders_of(wanted) else return none
  is_new = spelled_in(before.columns, only) is none
  if is_new and before.holders_of(wanted).size == 1 { only } else { none }
}

test "a key is found as the model says, whether it has one column or two" (seed: u64) {
  values: List<Text> = ["a", "A", "b", "B", "c", "d", "e", "f", "2025", "2026"]
  var rng = random.new(seed), found_by_values = 0, unclear = 0
  for _ in 0..400 {
    before = samples.first_table(["Year"], ["2024", "2025", "2026"], edit rng)
    key_columns = before.columns[..1 + rng.below(2)]
    columns = some_of(["AREA", "year", "Region", "Period"], 2, edit rng)
    rows = List.filled_by(1 + rng.below(12), _ => columns.map(_ => one_of(values, edit rng)))
    after = Sample { columns, rows }

    previous = read(before.csv(), key_columns)
    found = find_key(previous, sheets.read_sheet(after.csv()))
    expected = key_columns.filter_map(name => plain_key(name, before, after))
    if expected.size < key_columns.size {
      expect found is none
      unclear += 1
    } else {
      expect found == some(expected)
      if expected.has("Region") or expected.has("Period") { found_by_values += 1 }
    }
  }

  expect found_by_values > 0 and unclear > 0
}

// Each team's row names another, which may or may not have a row of its own.
test "a revision is keyed by its teams or refused, and never by their opponents" (seed: u64) {
  teams: List<Text> = ["a", "b", "c", "d", "e", "f"]
  var rng = random.new(seed), accepted = 0
  for _ in 0..200 {
    (own, other) = (some_of(teams, 2, edit rng), one_of(["Opponent", "Versus"], edit rng))
    before = Sample {
      columns: ["Team", "Opponent"],
      rows: own.map(team => [team, one_of(teams, edit rng)]),
    }

    // The teams may be reworded. If Opponent is renamed, only its values show what it is.
    suffix = one_of(["", " United"], edit rng)
    after = Sample {
      columns: [other, "Club"],
      rows: before.rows.map(cells => [
        if other == "Versus" { cells[1] } else { one_of(teams, edit rng) },
        cells[0] + suffix,
      ]),
    }

    if find_key(before.grid(), sheets.read_sheet(after.csv())) is some(key) {
      expect key == ["Club"]
      accepted += 1
    }
  }

  expect accepted > 0
}

// ## Row numbers

// Whether a column with these cells counts its table's rows.
fn is_counting(cells: [Text]) -> Bool {
  var text = "Region,No|"
  for at, cell in cells { text.add("r{at},{cell}|") }
  counts_rows("No", read(text))
}

test "a column counts the rows if it sorts to a run from 0 or 1" {
  // This tries every column of up to four cells, each from 0 to 5.
  for size in 1..=4 {
    for code in 0..6.pow(size) {
      numbers = List.filled_by(size, at => code / 6.pow(at) % 6)
      is_run = [0, 1].any(first => numbers.sorted() == List.filled_by(size, at => first + at))
      expect is_counting(numbers.map(n => "{n}")) == is_run
    }
  }

  expect is_counting(List.filled_by(120, at => "{120 - at}"))
}

test "row numbers are plain digits, and spaces and empty lines don't hide them" {
  expect not is_counting(["1", each("02", "+2", "2.0", "2e0", "２", "00", "-0", "")])
  expect counts_rows("No", read("Region,No|North, 2 |,||South,\"1\"|"))
}

const numbered: Str = ",Region,Rate|0,North,7.1|1,South,4.0|2,East,5.2"

test "a first table that begins with row numbers or a rank is refused" {
  with_dataset(ann => {
    for file in [numbered, "Rank,Region,Rate|2,East,5.2|1,North,7.1|3,South,4.0"] {
      expect_row_numbers_refused(upload(ann, file))
      expect table_count() == 0
    }
  })
}

test "row numbers are a key if they're named, or keep the key's name, but not for their values" {
  with_dataset(ann => {
    expect upload(ann, "Ward,Turnout|1,61|2,55|3,48", "?key=Ward").status() == 201
    revised = upload(ann, "Turnout,ward|48,3|62,1|55,2")
    expect revised.status() == 201 and revised.json_at("key_columns") == `["ward"]`

    expect_row_numbers_refused(upload(ann, "No,Name,Turnout|1,Quay,48|2,Abbey,62|3,Mill,55"))
    expect table_count() == 2
  })
}

test "each column of a key is checked for row numbers, and no other column is" {
  with_dataset(ann => {
    expect upload(ann, "Region,Ward|North,1|South,2", "?key=Region&key=Ward").status() == 201
    expect_row_numbers_refused(upload(ann, "Region,No|South,1|North,2"))
    revised = upload(ann, "Rank,Area,WARD|1,South,2|2,North,1")
    expect revised.json_at("key_columns") == `["Area","WARD"]`
  })
}

test "a first column that doesn't count the rows is the key" {
  (file, key_columns) = each(
    ("Year,Rate|2024,4.1|2025,4.4", `["Year"]`),
    (",Rate|North,7.1|South,4.0", `[""]`),
    ("Code,Rate|01,7.1|02,4.0", `["Code"]`),
    ("Code,Rate|1,7.1|2,4.0|4,5.2", `["Code"]`),
  )
  with_dataset(ann => {
    stored = upload(ann, file)
    expect stored.status() == 201 and stored.json_at("key_columns") == key_columns
  })
}

test "a reporter can name a key that has no heading" {
  with_dataset(ann => {
    expect upload(ann, numbered, "?key=").json_at("key_columns") == `[""]`
  })
}

test "row numbers with no heading are refused, even if the last key had none either" {
  with_dataset(ann => {
    for file in [",Rate|North,7.1|South,4.0", ",Rate|South,4.1|North,7.1"] {
      expect upload(ann, file).json_at("key_columns") == `[""]`
    }

    revised = ",Region,Rate|0,North,7.1|1,South,4.0"
    expect_row_numbers_refused(upload(ann, revised))
    expect table_count() == 2
    expect upload(ann, revised, "?key=").json_at("key_columns") == `[""]`
    expect_row_numbers_refused(upload(ann, revised))
    expect upload(ann, revised, "?key=Region").json_at("key_columns") == `["Region"]`
  })
}

test "row numbers are only taken for the last key if both headings are the same name" {
  // An underscore is spacing, so a key with no heading is found under that one too.
  headings: List<Text> = ["", " ", "_", "No", "NO", "Ward"]
  with_dataset(ann => {
    for last in headings {
      for heading in headings {
        expect upload(ann, "{last},Rate|1,7|2,4", "?key={last.trim()}").status() == 201
        reply = upload(ann, "Rate,{heading}|7,2|4,1")
        if not last.is_blank() and heading.lower_ascii() == last.lower_ascii() {
          expect reply.text_at("key_columns.0") == heading
        } else {
          expect_row_numbers_refused(reply)
        }
      }
    }
  })
}

test "a note follows its region through numbered files, once the key has been named" {
  with_dataset(ann => {
    expect upload(ann, numbered, "?key=Region").status() == 201
    add_published(noted_chart("North", label: "Region"))
    revised = upload(ann, ",Region,Rate|0,East,5.2|1,South,4.0|2,North,7.1")
    expect revised.status() == 201 and revised.json_at("key_columns") == `["Region"]`
    expect reviewed().text_at("items.0.status") == "safe" and update(editor(), 1).status() == 200
    expect noted_labels() == ["North"]
    expect ann.get("/charts/1/drawing").text_at("rows.2.label") == "North"
  })
}

test "a stored table that's keyed by its row numbers is still shown and drawn" {
  with_dataset(ann => {
    insert_old_table(numbered)
    add_published(noted_chart("0", label: "Region"))
    expect ann.get("/tables/1").json_at("rows.0") == `{"key":"0","cells":["0","North","7.1"]}`
    expect noted_labels() == ["North"]
    expect_row_numbers_refused(upload(ann, numbered))
  })
}

type RegionCount = Int where 2 <= it <= 12

// A file of regions in a random order, whose first column numbers them in another.
fn numbered_file(heading: Str, regions: Int, first: Int, edit rng: random.Rng) -> Text {
  var lines = List.filled_by(regions, at => "Region {at},{at}.5")
  rng.shuffle(edit lines)
  for at, edit line in lines { line = "{first + at},{line}" }
  rng.shuffle(edit lines)
  "{heading},Region,Rate|{lines.join("|")}"
}

// Uploads as a reporter would who only names the regions as the key when asked for one.
fn upload_until_accepted(client: TestClient, file: Str, query: Str = "") {
  if upload(client, file, query).status() == 201 { return }
  expect upload(client, file, "?key=Region").status() == 201
}

test "a note never changes region, however a revision numbers its rows" (
  regions: RegionCount,
  seed: u64,
) {
  // The first file's numbers are either positions too, or real wards that the reporter names.
  (heading, query) = each(("", ""), ("No", ""), ("Ward", "?key=Ward"))
  var rng = random.new(seed)
  before = numbered_file(heading, regions, first: rng.below(2), edit rng)
  after = numbered_file(["", "No"][rng.below(2)], regions, first: rng.below(2), edit rng)
  with_dataset(ann => {
    upload_until_accepted(ann, before, query)
    stored = ann.get("/tables/1")
    add_published(noted_chart(stored.text_at("rows.0.key"), label: "Region"))
    upload_until_accepted(ann, after)
    _ = update(editor(), 1)
    expect noted_labels() == [stored.text_at("rows.0.cells.1")]
  })
}
