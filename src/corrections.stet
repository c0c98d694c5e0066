// The routes that show how an old table matches its dataset's newest, and let a reporter correct
// that. matching.stet finds the matches.
import error
import json { Json }
import server/db { Tx }
import server/http
import server/verbs { Verbs }
import ./access { Identity, Reader, Writer }
import ./matching { Corrections, Matching, Pairs, Rename }
import ./refusals
import ./spelling { fold }
import ./uploads { Table }

pub fn add_routes(edit router: http.Router<Identity>) {
  router.query("GET /tables/:id/matches", show_matches)
  router.change("PUT /tables/:id/corrections", save_corrections)
}

// `table_id` is the newest table. A row or column that kept its name isn't listed.
data Comparison is Json {
  table_id: Int,
  columns: Differences,
  rows: Differences,
  corrections: Corrections,
}

data Differences { renamed: List<Rename>, unmatched: List<Text>, added: List<Text> }

fn show_matches(caller: Reader, edit tx: Tx, id: Int) -> Comparison {
  older = uploads.load(caller, edit tx, id)
  newest = uploads.load_replacement(caller, edit tx, older)
  matches = older.replaced_by(newest).matches
  Comparison {
    table_id: newest.id,
    columns: differences(matches.columns, older.grid.columns, newest.grid.columns),
    rows: differences(matches.rows, older.grid.rows.keys(), newest.grid.rows.keys()),
    corrections: older.corrections,
  }
}

fn differences(pairs: Pairs, old_names: [Text], new_names: [Text]) -> Differences {
  Differences {
    renamed: pairs.renames_among(old_names),
    unmatched: old_names.filter(name => pairs.target(name) is none),
    added: new_names.filter(name => pairs.is_new(name)),
  }
}

// Replaces all of the table's corrections.
fn save_corrections(user: Writer, edit tx: Tx, id: Int, corrections: Corrections) {
  // An editor's earlier review of the table's charts lapses.
  claim if succeeds { access.raise_revisions(table_id: id) returned _ }

  older = uploads.load(user.caller, edit tx, id)
  newest = uploads.load_replacement(user.caller, edit tx, older)
  matches = matching.between(older.grid, newest.grid, corrections)
  ignored = without_effect(corrections, older, matches)
  if not ignored.rows.is_empty() or not ignored.columns.is_empty() {
    refusal = error.conflict(
      "A correction names something that's missing, or that has another match.",
      code: "bad_correction",
    )
    fail refusals.with_detail(refusal, "refused", ignored)
  }

  tx.must_change("""
    update {access.tables_to_change(user)}
    set corrections = {json.AsText(corrections)}, corrected_for = {newest.id} where id = {id}
    """)
  access.raise_revisions(user, edit tx, table_id: id)
}

fn without_effect(corrections: Corrections, older: Table, matches: Matching) -> Corrections {
  var ignored = copy corrections
  ignored.rows.retain((from, to) => not leads_to(matches.rows, from, to))
  ignored.columns.retain(
    (from, to) => not older.grid.columns.has(from) or not leads_to(matches.columns, from, to)
  )
  ignored
}

// None stands for no match.
fn leads_to(pairs: Pairs, from: Str, to: Text?) -> Bool {
  pairs.target(from).map(name => fold(name)) == to.map(name => fold(name))
}
