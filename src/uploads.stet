// The tables that reporters upload. A table's contents never change, and a dataset's newest table
// is the one that its charts are to move to.
import error
import json { Json }
import sql { Row }
import server/db { Page, Tx }
import server/http { Created }
import server/owned
import server/row
import server/row_ids { Id }
import server/verbs { Verbs }
import ./access { Identity, Reader, Tables, Writer }
import ./datasets
import ./excerpts
import ./grid { Grid }
import ./keying
import ./matching { Corrections }
import ./readings { Options, Reading }
import ./refusals
import ./replacement { Replacement }
import ./sheets { Unreadable }

const max_file_size = 5_000_000

pub fn add_routes(edit router: http.Router<Identity>) {
  router.with(http.Options { max_body: max_file_size }, group => {
    group.change("POST /datasets/:id/tables", upload)
  })

  router.query("GET /datasets/:id/tables", list_tables)
  router.query("GET /tables/:id", show_table)
  router.change("DELETE /tables/:id", delete_table)
}

// ## Loading

// `corrected_for` is the table that was newest when the corrections were saved, if that's known.
pub type Table {
  pub readonly id: Int,
  pub readonly dataset_id: Int,
  pub readonly reading: Reading,
  pub readonly rows_skipped: Int,
  pub readonly grid: Grid,
  pub readonly corrections: Corrections,
  pub readonly corrected_for: Int?,
}

pub fn Table.replaced_by(self, newer: Table) -> Replacement {
  Replacement {
    before: @grid,
    after: newer.grid,
    matches: matching.between(@grid, newer.grid, @corrections),
    is_corrected_for_new_table: @corrected_for == some(newer.id),
  }
}

data Stored is Row {
  id: Int,
  dataset_id: Int,
  key_columns: List<Text>,
  csv: Text,
  reading: json.AsText<Reading>,
  rows_skipped: Int,
  corrections: json.AsText<Corrections>,
  corrected_for: Int?,
}

// Fails with 404 if there's no such table.
pub fn load(caller: Reader, edit tx: Tx, id: Int) -> Table {
  stored = error.found(tx.find<Stored>(access.data_tables(caller), id))
  reading = stored.reading.value
  contents = sheets.read_stored(stored.csv, stored.key_columns, reading) catch _ {
    panic("a stored table was read when it was uploaded")
  }

  Table {
    id,
    dataset_id: stored.dataset_id,
    reading,
    rows_skipped: stored.rows_skipped,
    grid: contents,
    corrections: stored.corrections.value,
    corrected_for: stored.corrected_for,
  }
}

pub fn load_newest(caller: Reader, edit tx: Tx, dataset_id: Int) -> Table? {
  tables = access.data_tables(caller)
  id = try tx.one<Int>(
    "select id from {tables} where dataset_id = {dataset_id} order by id desc limit 1"
  )
  load(caller, edit tx, id)
}

// Returns the newest table in `older`'s dataset, and fails if that's `older` itself.
pub fn load_replacement(caller: Reader, edit tx: Tx, older: Table) -> Table {
  newest = load_newest(caller, edit tx, older.dataset_id) else panic("it has at least `older`")
  if newest.id == older.id {
    fail error.conflict("There's no newer table.", code: "up_to_date")
  }

  newest
}

// ## Routes

data Summary is Json, Row {
  id: Id<Tables>,
  dataset_id: Int,
  columns: List<Text>,
  key_columns: List<Text>,
  row_count: Int,
  reading: json.AsText<Reading>,
  rows_skipped: Int,
  uploaded_at: Moment,
}

Summary is row_ids.Searchable { skip reading }

data KeyChoice is http.Query { key: List<Text> = [] }

fn upload(
  user: Writer,
  edit tx: Tx,
  id: Int,
  choice: KeyChoice,
  options: Options,
  file: http.Body,
) -> Created<Summary> {
  datasets.check_exists(user.caller, edit tx, id)
  previous = load_newest(user.caller, edit tx, id)
  reading = options.applied_to(previous?.reading else Reading {})
  text = reading.encoding.decode(file.bytes)
    else fail unreadable("The file isn't in UTF-8. Name its encoding with ?encoding=.")
  earlier = earlier_keys(user.caller, edit tx, id)
  (excerpt, contents) = {
    found = excerpts.cut(text, reading)
    (found, keying.read_upload(found.text, reading, choice.key, earlier, previous?.grid))
  } catch Unreadable(e) {
    fail unreadable(e.reason)
  }

  Created(row.required(tx.execute_one<Summary>("""
    insert into {access.tables_to_change(user)}
      (dataset_id, columns, key_columns, row_count, csv, reading, rows_skipped)
    values ({id}, {contents.columns}::text[], {contents.key_columns}::text[], {contents.rows.size},
      {excerpt.text}, {json.AsText(reading)}, {excerpt.rows_skipped})
    returning id, dataset_id, columns, key_columns, row_count, reading, rows_skipped, uploaded_at
    """)))
}

data StoredKey is Row { key_columns: List<Text> }

// The different keys that the dataset's tables have, newest first.
fn earlier_keys(caller: Reader, edit tx: Tx, dataset_id: Int) -> List<List<Text>> {
  stored = tx.all<StoredKey>("""
    select key_columns from {access.data_tables(caller)} where dataset_id = {dataset_id}
    group by key_columns order by max(id) desc
    """)
  stored.map(key => key.key_columns)
}

fn unreadable(reason: Str) -> error.Error {
  refusal = error.bad_request("The table can't be read.", code: "unreadable_table")
  refusals.with_detail(refusal, "reason", Text(reason))
}

fn list_tables(caller: Reader, edit tx: Tx, id: Int, paging: owned.Wanted<20>) -> Page<Summary> {
  datasets.check_exists(caller, edit tx, id)
  tx.page<Summary>(access.data_tables(caller).where("dataset_id = {id}"), "id desc", paging.page())
}

data Contents is Json {
  id: Int,
  dataset_id: Int,
  columns: List<Text>,
  key_columns: List<Text>,
  reading: Reading,
  rows_skipped: Int,
  rows: List<KeyedRow>,
}

data KeyedRow { key: Text, cells: List<Text> }

fn show_table(caller: Reader, edit tx: Tx, id: Int) -> Contents {
  found = load(caller, edit tx, id)
  Contents {
    id,
    dataset_id: found.dataset_id,
    columns: found.grid.columns,
    key_columns: found.grid.key_columns,
    reading: found.reading,
    rows_skipped: found.rows_skipped,
    rows: found.grid.rows.map((key, cells) => KeyedRow {
      key,
      cells: cells.map(cell => cell.text),
    }),
  }
}

// The foreign key would refuse this too, but without saying why.
fn delete_table(user: Writer, edit tx: Tx, id: Int) {
  chart_ids =
    tx.all<Int>("select id from {access.charts(user.caller)} where table_id = {id} order by id")
  if not chart_ids.is_empty() {
    refusal = error.conflict("Charts still use that table.", code: "table_in_use")
    fail refusals.with_detail(refusal, "chart_ids", chart_ids)
  }

  tx.must_change("delete from {access.tables_to_change(user)} where id = {id}")
}
