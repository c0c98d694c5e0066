// Stored charts. Every chart fits the table that it's on, and each change raises its revision, so
// that a caller can say which one they've seen.
import error
import json { Json }
import sql { Row }
import server/db { Page, Tx }
import server/http { Created }
import server/owned
import server/row
import server/row_ids { Id }
import server/verbs { Verbs }
import ./access { Charts, Editor, Identity, Reader, Writer }
import ./definition { Definition }
import ./fit { Problem }
import ./refusals
import ./uploads { Table }

pub fn add_routes(edit router: http.Router<Identity>) {
  router.change("POST /charts", add_chart)
  router.read("GET /charts", list_charts)
  router.query("GET /charts/:id", find)
  router.change("PUT /charts/:id", rewrite_chart)
  router.change("DELETE /charts/:id", delete_chart)
  router.change("POST /charts/:id/publish", publish)
  router.change("POST /charts/:id/unpublish", unpublish)
}

pub data Chart is Json, Row {
  id: Id<Charts>,
  title: Text,
  table_id: Int,
  is_published: Bool,
  revision: Int,
  definition: json.AsText<Definition>,
}

pub Chart is row_ids.Searchable { skip definition }

// ## Reading

pub fn find(caller: Reader, edit tx: Tx, id: Int) -> Chart {
  error.found(tx.find<Chart>(access.charts(caller), id))
}

pub spec fn may_change(user: Writer, chart: Chart) -> Bool {
  not chart.is_published or user.staff is not none
}

// Fails if the caller may not change the chart, or it has changed since they saw it.
pub fn find_to_change(user: Writer, edit tx: Tx, id: Int, revision_seen: Int) -> Chart {
  chart = find(user.caller, edit tx, id)
  access.check_may_change(user, chart.is_published)
  check_revision(chart, revision_seen)
  chart
}

fn check_revision(chart: Chart, seen: Int) {
  if chart.revision != seen {
    fail error.conflict("The chart has changed. Look at it again.", code: "stale_revision")
  }
}

data Filter is http.Query { table_id: Int? = none, is_published: Bool? = none }

fn list_charts(caller: Reader, filter: Filter, paging: owned.Wanted<20>) -> Page<Chart> {
  var rows = access.charts(caller)
  if filter.table_id is some(id) { rows = rows.where("table_id = {id}") }
  if filter.is_published is some(wanted) { rows = rows.where("is_published = {wanted}") }
  db.page<Chart>(rows, "id", paging.page())
}

// ## Saving
// Only `insert` and `save` write a chart's table or its definition.

fn insert(user: Writer, edit tx: Tx, title: Str, on: Table, chart: Definition) -> Chart {
  proved require fit.fits(chart, on.grid)

  row.required(tx.execute_one<Chart>("""
    insert into {access.charts_to_change(user)} (title, table_id, definition)
    values ({title}, {on.id}, {json.AsText(chart)}) returning *
    """))
}

pub fn save(user: Writer, edit tx: Tx, id: Int, title: Str, on: Table, chart: Definition) -> Chart {
  proved require fit.fits(chart, on.grid)

  error.found(tx.execute_one<Chart>("""
    update {access.charts_to_change(user)}
    set title = {title}, table_id = {on.id}, definition = {json.AsText(chart)}, revision = revision + 1
    where id = {id} returning *
    """))
}

pub fn refuse_if_any(problems: List<Problem>) {
  claim succeeds == problems.is_empty()

  if problems.is_empty() { return }
  refusal = error.conflict("The chart doesn't fit that table.", code: "needs_attention")
  fail refusals.with_detail(refusal, "problems", problems)
}

type Title = Text where 1 <= it.char_count() <= 300

data NewChart is Json { title: Title, table_id: Int, definition: Definition }

fn add_chart(user: Writer, edit tx: Tx, new: NewChart) -> Created<Chart> {
  on = uploads.load(user.caller, edit tx, new.table_id)
  refuse_if_any(fit.problems(new.definition, on.grid))
  Created(insert(user, edit tx, new.title, on, new.definition))
}

data Rewrite is Json { revision: Int, title: Title, table_id: Int, definition: Definition }

fn rewrite_chart(user: Writer, edit tx: Tx, id: Int, new: Rewrite) -> Chart {
  // The caller may change this chart, and has seen it as it now is.
  claim before save(_, _, saved_id, _, _, _) {
    saved_id == id and any find(_, _, found_id) returned chart {
      found_id == id and may_change(user, chart) and chart.revision == new.revision
    }
  }

  // What's saved is what they sent.
  claim before save(_, _, _, title, on, saved) {
    title == new.title and on.id == new.table_id and identical(saved, new.definition)
  }

  _ = find_to_change(user, edit tx, id, new.revision)
  on = uploads.load(user.caller, edit tx, new.table_id)
  refuse_if_any(fit.problems(new.definition, on.grid))
  save(user, edit tx, id, new.title, on, new.definition)
}

// An empty `?revision=` is refused, and isn't taken for none.
data Deletion { revision: Int? = none }
Deletion is http.Query { null_is_none = false }

// The query is read late, so that a reporter gets 403 for a published chart whatever it holds.
fn delete_chart(user: Writer, edit tx: Tx, id: Int, query: http.Later<Deletion>) {
  // The caller may change this chart, and has seen it as it now is. Only a draft may go unseen.
  claim before Tx.must_change(_, _) {
    any find(_, _, found_id) returned chart {
      found_id == id
        and may_change(user, chart)
        and any http.Later<Deletion>.read(_) returned sent {
          if sent.revision is some(seen) { seen == chart.revision } else { not chart.is_published }
        }
    }
  }

  chart = find(user.caller, edit tx, id)
  access.check_may_change(user, chart.is_published)
  if query.read().revision is some(seen) {
    check_revision(chart, seen)
  } else if chart.is_published {
    fail error.bad_request("Deleting a published chart takes its ?revision=.")
  }

  tx.must_change("delete from {access.charts_to_change(user)} where id = {id}")
}

// ## Publishing

data Seen is Json { revision: Int }

fn publish(editor: Editor, edit tx: Tx, id: Int, seen: Seen) -> Chart {
  set_published(editor, edit tx, id, seen, true)
}

fn unpublish(editor: Editor, edit tx: Tx, id: Int, seen: Seen) -> Chart {
  set_published(editor, edit tx, id, seen, false)
}

fn set_published(editor: Editor, edit tx: Tx, id: Int, seen: Seen, is_published: Bool) -> Chart {
  // The editor has seen the chart as it now is.
  claim before Tx.execute_one<Chart>(_, _) {
    any find(_, _, found_id) returned chart { found_id == id and chart.revision == seen.revision }
  }

  check_revision(find(editor.caller, edit tx, id), seen.revision)
  rows = access.charts_for_editor(editor)
  row.required(tx.execute_one<Chart>("""
    update {rows} set is_published = {is_published}, revision = revision + 1
    where id = {id} returning *
    """))
}
