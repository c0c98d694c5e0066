// The editor's view of the charts that are still on old data, and whether each is safe to update.
import json { Json }
import sql
import server/db { Tx }
import server/http
import server/owned
import server/verbs { Verbs }
import ./access { Charts, Identity, Reader }
import ./charts { Chart }
import ./datasets
import ./definition { Definition }
import ./fit { ChangedCell, Problem }
import ./matching { Rename }
import ./moving
import ./quotes { is_quote_of, quote }
import ./references
import ./replacement { Replacement }
import ./uploads

pub fn add_routes(edit router: http.Router<Identity>) {
  router.query("GET /datasets/:id/review", review_dataset)
}

// `table_id` is the dataset's newest table.
data Review is Json { table_id: Int?, items: List<Finding>, next: Text? }

type Status = safe | needs_attention

// What would become of one chart on the newest table.
data Finding {
  id: Int,
  title: Text,
  is_published: Bool,
  revision: Int,
  on_table_id: Int,
  status: Status,
  problems: List<Problem>,
  renamed_columns: List<Rename>,
  renamed_rows: List<Rename>,
  rows_lost: Int,
  rows_gained: Int,
  changed_values: List<ChangedCell>,
  definition: Definition,
}

data Filter is http.Query { is_published: Bool? = none }

fn review_dataset(
  caller: Reader,
  edit tx: Tx,
  id: Int,
  filter: Filter,
  paging: owned.Wanted<20>,
) -> Review {
  // Each chart is judged as its update would be, from its own table to the dataset's newest.
  claim before examine(chart, tables) {
    any uploads.load_newest(_, _, dataset_id) returned some(newest) {
      dataset_id == id and any uploads.load(_, _, _) returned older {
        older.id == chart.table_id
          and identical(tables.before, older.grid)
          and identical(tables.after, newest.grid)
          and identical(
            tables.matches,
            matching.between(older.grid, newest.grid, older.corrections),
          )
          and tables.is_corrected_for_new_table == (older.corrected_for == some(newest.id))
      }
    }
  }

  datasets.check_exists(caller, edit tx, id)
  newest = uploads.load_newest(caller, edit tx, id)
    else return Review { table_id: none, items: [], next: none }

  var behind = charts_behind(caller, id, newest.id)
  if filter.is_published is some(state) { behind = behind.where("is_published = {state}") }
  var wanted = paging.page()
  wanted.limit = min(wanted.limit, charts_per_page(caller, edit tx, id))
  page = tx.page<Chart>(behind, "table_id, id", wanted)

  var items = List<Finding>()
  for group in page.items.chunks_by(chart => chart.table_id) {
    older = uploads.load(caller, edit tx, group[0].table_id)
    tables = older.replaced_by(newest)
    for chart in group { items.push(examine(chart, tables)) }
  }

  Review { table_id: newest.id, items, next: page.next }
}

// The dataset's charts that are on a table from before its newest.
pub fn charts_behind(caller: Reader, dataset_id: Int, newest_id: Int) -> sql.Rows<Charts> {
  access.charts(caller).where("""
    table_id in (select older.id from {access.data_tables(caller)} older
      where older.dataset_id = {dataset_id} and older.id < {newest_id})
    """)
}

// The work that one page may take, in units of about a microsecond.
const work_per_page = 3_000_000

// Each chart may need another table to be read and matched, which takes over a second for the
// largest. So a page of charts on large tables is shorter, to stay within a request's CPU limit.
fn charts_per_page(caller: Reader, edit tx: Tx, dataset_id: Int) -> Int {
  work_per_chart = tx.one<Int>("""
    select row_count * (cardinality(columns) + 10) + octet_length(csv) / 10 as work
    from {access.data_tables(caller)} where dataset_id = {dataset_id} order by work desc limit 1
    """)
    else panic("the dataset has a table")
  max(1, work_per_page / work_per_chart)
}

fn examine(chart: Chart, tables: Replacement) -> Finding {
  // The editor is shown this chart's move, and the revision that approves it.
  claim references.is_carried_over(chart.definition.value, result.definition, tables.matches)
  claim result.id == chart.id.value and result.revision == chart.revision

  claim (result.status is :safe) == result.problems.is_empty()
  claim (result.status is :safe)
    == moving.is_safe_move(chart.definition.value, result.definition, tables)

  // The rows that the chart shows and that have no match, and those that it would newly show.
  claim result.rows_lost == tables.before.rows.keys()
    .count(key => chart.definition.value.rows.has(key) and tables.matches.rows.target(key) is none)
  claim result.rows_gained == tables.after.rows.keys()
    .count(key => result.definition.rows.has(key) and tables.matches.rows.is_new(key))

  // A chart that would lose every row that it shows is never called safe.
  claim if result.status is :safe {
    result.rows_lost < tables.before.rows.keys().count(key => chart.definition.value.rows.has(key))
  }

  claim tables.matches.columns.are_renames(
    result.renamed_columns,
    chart.definition.value.named_columns(),
  )
  claim tables.matches.rows.are_renames(result.renamed_rows, chart.definition.value.named_rows())
  claim has_every_change(result.changed_values, chart.definition.value, tables)

  current = chart.definition.value
  move = moving.plan(current, tables)
  Finding {
    id: chart.id.value,
    title: chart.title,
    is_published: chart.is_published,
    revision: chart.revision,
    on_table_id: chart.table_id,
    status: if move.problems.is_empty() { :safe } else { :needs_attention },
    problems: move.problems,
    renamed_columns: tables.matches.columns.renames_among(current.named_columns()),
    renamed_rows: tables.matches.rows.renames_among(current.named_rows()),
    rows_lost: tables.before.rows.count(
      (key, _) => current.rows.has(key) and not tables.matches.rows.matches.has(key)
    ),
    rows_gained: tables.after.rows.count(
      (key, _) => move.definition.rows.has(key) and tables.matches.rows.is_new(key)
    ),
    changed_values: changed_values(current, tables),
    definition: move.definition,
  }
}

// The cells that notes and claims are about, and that now read differently. A note's own words may
// have gone stale with them, which only a person can tell.
fn changed_values(chart: Definition, tables: Replacement) -> List<ChangedCell> {
  claim has_every_change(result, chart, tables)

  cells = chart.annotations.map(note => (copy note.row, copy note.column))
    + chart.claims.map(said => (copy said.row, copy said.column))
  Set.of(cells).keys().filter_map(((row, column)) => changed_value(row, column, tables))
}

fn changed_value(old_row: Text, old_column: Text, tables: Replacement) -> ChangedCell? {
  claim if result is some(change) {
    is_told([change], old_row, old_column, tables)
  } else {
    is_told([], old_row, old_column, tables)
  }

  row = try tables.matches.rows.target(old_row)
  column = try tables.matches.columns.target(old_column)
  was = tables.before.cell(old_row, old_column) else panic("a chart fits its table")
  now = tables.after.cell(row, column) else panic("a match is in the new table")
  if was.text == now.text { return none }
  ChangedCell { row, column, before: quote(was), after: quote(now) }
}

// No value changes under a note or a claim without the editor being told, from what and to what.
spec fn has_every_change(listed: [ChangedCell], chart: Definition, tables: Replacement) -> Bool {
  (every note in chart.annotations { is_told(listed, note.row, note.column, tables) })
    and (every said in chart.claims { is_told(listed, said.row, said.column, tables) })
}

spec fn is_told(
  listed: [ChangedCell],
  old_row: Text,
  old_column: Text,
  tables: Replacement,
) -> Bool {
  row = tables.matches.rows.target(old_row) else return true
  column = tables.matches.columns.target(old_column) else return true
  was = tables.before.cell(old_row, old_column) else return false
  now = tables.after.cell(row, column) else return false
  was.text == now.text or any change in listed {
    change.row == row
      and change.column == column
      and is_quote_of(change.before, was)
      and is_quote_of(change.after, now)
  }
}
