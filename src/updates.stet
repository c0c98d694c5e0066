// Moves charts to their dataset's newest table, one at a time or together, once a person has seen
// the review.
import error
import json { Json }
import sql { Row }
import server/db { Tx }
import server/http
import server/verbs { Verbs }
import ./access { Identity, Writer }
import ./charts { Chart }
import ./datasets
import ./definition { Definition }
import ./matching
import ./moving
import ./replacement { Replacement }
import ./review
import ./uploads { Table }

pub fn add_routes(edit router: http.Router<Identity>) {
  router.change("POST /charts/:id/update", update_chart)

  // This leaves time for the slowest promised job, and to run a transaction again if it conflicts.
  router.with(http.Options { time_limit: 2m }, group => {
    group.change("POST /datasets/:id/update", update_dataset)
  })
}

// `saved` is the chart's safe move between those tables, with the older one's corrections.
spec fn is_safe_update(chart: Chart, saved: Definition, older: Table, newest: Table) -> Bool {
  if matching.between(older.grid, newest.grid, older.corrections) returns matches {
    moving.is_safe_move(chart.definition.value, saved, Replacement {
      before: older.grid,
      after: newest.grid,
      matches,
      is_corrected_for_new_table: older.corrected_for == some(newest.id),
    })
  }
}

fn stale_table() -> error.Error {
  error.conflict("That isn't the newest table. Review the chart again.", code: "stale_table")
}

// ## One chart

// The chart's revision and the newest table, as the review showed them.
data ChartApproval is Json { revision: Int, table_id: Int }

fn update_chart(user: Writer, edit tx: Tx, id: Int, seen: ChartApproval) -> Chart {
  // The caller may change this chart, and has seen both it and the table that it's saved with.
  claim before charts.save(_, _, saved_id, _, on, _) {
    saved_id == id and on.id == seen.table_id and any charts.find(_, _, found_id) returned chart {
      found_id == id and charts.may_change(user, chart) and chart.revision == seen.revision
    }
  }

  // What's saved is this chart's safe move, from its own table to the one that it's saved with.
  claim before charts.save(_, _, _, title, on, saved) {
    any charts.find(_, _, found_id) returned chart {
      found_id == id and title == chart.title and any uploads.load(_, _, _) returned older {
        older.id == chart.table_id and is_safe_update(chart, saved, older, on)
      }
    }
  }

  // That table is the newest of the old one's dataset.
  claim before charts.save(_, _, _, _, on, _) {
    any charts.find(_, _, _) returned chart {
      any uploads.load(_, _, _) returned older {
        older.id == chart.table_id
          and any uploads.load_newest(_, _, dataset_id) returned some(newest) {
            dataset_id == older.dataset_id and identical(newest, on)
          }
      }
    }
  }

  // A move that has no problems is never held back.
  claim after moving.plan(_, _) returned move {
    if move.problems.is_empty() { charts.save called }
  }

  chart = charts.find_to_change(user, edit tx, id, seen.revision)
  older = uploads.load(user.caller, edit tx, chart.table_id)
  newest = uploads.load_replacement(user.caller, edit tx, older)
  if newest.id != seen.table_id { fail stale_table() }

  move = moving.plan(chart.definition.value, older.replaced_by(newest))
  charts.refuse_if_any(move.problems)
  charts.save(user, edit tx, id, chart.title, newest, move.definition)
}

// ## A dataset's charts
// They're saved in one transaction, so that readers see them all move at once.

// A call takes on no more charts after `working_time`, so that it can still save those that it has
// moved.
pub const working_time = 10s

// It always gets through this many charts on tables of this size, so that a slow database or a wait
// for a lock can't split an ordinary release.
const promised_charts = 100
const promised_rows = 400

data Version { id: Int, revision: Int }

// The newest table and the charts to move, as the review showed them. A table's id alone wouldn't
// do, since a chart may have been corrected, rewritten or published since then.
data DatasetApproval is Json { table_id: Int, charts: List<Version> = [] }

type Reason = needs_attention | needs_editor | not_reviewed | stale_revision | limit_reached
type Outcome = updated(revision: Int) | left(Reason)

data Left { id: Int, reason: Reason }
data Report is Json { table_id: Int, updated: List<Version> = [], left: List<Left> = [] }

// A chart without its definition. Those may be large, so they're read one at a time.
data Entry is Row { id: Int, table_id: Int, is_published: Bool, revision: Int }

fn update_dataset(user: Writer, edit tx: Tx, id: Int, seen: DatasetApproval) -> Report {
  // The caller may change each chart that's saved, and has seen it as it now is.
  claim before charts.save(_, _, saved_id, _, _, _) {
    any charts.find(_, _, found_id) returned chart {
      found_id == saved_id and charts.may_change(user, chart) and any listed in seen.charts {
        listed.id == saved_id and listed.revision == chart.revision
      }
    }
  }

  // What's saved is that chart's safe move, from its own table, as in `update_chart`.
  claim before charts.save(_, _, saved_id, title, on, saved) {
    any charts.find(_, _, found_id) returned chart {
      found_id == saved_id and title == chart.title and any uploads.load(_, _, _) returned older {
        older.id == chart.table_id and is_safe_update(chart, saved, older, on)
      }
    }
  }

  // It goes onto the dataset's newest table, which is the one that the caller has seen.
  claim before charts.save(_, _, _, _, on, _) {
    on.id == seen.table_id and any uploads.load_newest(_, _, dataset_id) returned some(newest) {
      dataset_id == id and identical(newest, on)
    }
  }

  datasets.check_exists(user.caller, edit tx, id)
  newest = uploads.load_newest(user.caller, edit tx, id) else fail stale_table()
  if newest.id != seen.table_id { fail stale_table() }

  behind = tx.all<Entry>("""
    select id, table_id, is_published, revision
    from {review.charts_behind(user.caller, id, newest.id)} order by id
    """)
  revisions = Map.of(seen.charts, chart => (chart.id, chart.revision))
  outcomes = update_each(user, edit tx, behind, revisions, newest)

  var report = Report { table_id: newest.id }
  for entry in behind {
    match outcomes.get(entry.id) else :left(:limit_reached) {
      :updated(revision) => report.updated.push(Version { id: entry.id, revision })
      :left(reason) => report.left.push(Left { id: entry.id, reason })
    }
  }

  report
}

// `revisions` and the result are by chart id. The result leaves out those that there was no time
// for.
fn update_each(
  user: Writer,
  edit tx: Tx,
  behind: [Entry],
  revisions: Map<Int, Int>,
  newest: Table,
) -> Map<Int, Outcome> {
  stop_at = Clock.monotonic() + working_time

  // The charts that can't move come last, or on large tables they could use up every call's time.
  queue = behind.sorted_by(entry => {
    reason = refusal(user, entry.is_published, entry.revision, revisions.get(entry.id))
    (reason is not none, entry.table_id)
  })

  var outcomes = Map<Int, Outcome>()
  for group in queue.chunks_by(entry => entry.table_id) {
    older = uploads.load(user.caller, edit tx, group[0].table_id)
    tables = older.replaced_by(newest)
    row_count = max(older.grid.rows.size, newest.grid.rows.size)
    for entry in group {
      seen = revisions.get(entry.id)
      outcomes[entry.id] = update_one(user, edit tx, entry.id, seen, older, newest, tables)
      is_promised = outcomes.size < promised_charts and row_count <= promised_rows
      if not is_promised and Clock.monotonic() >= stop_at { return outcomes }
    }
  }

  outcomes
}

fn update_one(
  user: Writer,
  edit tx: Tx,
  id: Int,
  revision_seen: Int?,
  older: Table,
  newest: Table,
  tables: Replacement,
) -> Outcome {
  proved require identical(tables.after, newest.grid)

  // A chart that's left hasn't been touched, and one that's updated has been saved just once.
  claim if succeeds {
    charts.save.calls.size == if result is :updated(_) { 1 } else { 0 }
  }

  // A chart needs attention just if it has problems. Otherwise it moves, if the caller may change
  // it and has seen it.
  claim if succeeds {
    any charts.find(_, _, found_id) returned chart {
      any moving.plan(planned, _) returned move {
        found_id == id
          and identical(planned, chart.definition.value)
          and (result is :left(:needs_attention)) == not move.problems.is_empty()
          and (result is :updated(_))
            == (move.problems.is_empty()
              and charts.may_change(user, chart)
              and revision_seen == some(chart.revision))
      }
    }
  }

  chart = charts.find(user.caller, edit tx, id)
  if chart.table_id != older.id { panic("it was on that table earlier in this transaction") }

  move = moving.plan(chart.definition.value, tables)
  if not move.problems.is_empty() { return :left(:needs_attention) }
  if refusal(user, chart.is_published, chart.revision, revision_seen) is some(reason) {
    return :left(reason)
  }

  :updated(charts.save(user, edit tx, id, chart.title, newest, move.definition).revision)
}

// Why this caller can't move a chart, even if it's safe.
fn refusal(user: Writer, is_published: Bool, revision: Int, seen: Int?) -> Reason? {
  if not access.may_change(user, is_published) { return :needs_editor }
  approved = seen else return :not_reviewed
  if approved != revision { :stale_revision } else { none }
}
