// Who is calling, and which rows they may reach. A statement takes each table from one of these
// functions, so a handler can't forget a rule.

import error
import json { Json }
import keys
import sql { Row }
import server/auth
import server/db { Tx }
import server/http { MaybeStaff, SignedIn, Staff }
import server/row_ids
import server/tables

// ## Callers
// A handler takes a SignedIn if anyone on the desk may call it, a Staff if only editors may, and a
// MaybeStaff if that depends on whether a chart is published.

// In order of rank, since the library knows a role by its number.
pub type Role = reporter | editor
pub Role is Json
pub Role is Row

// The first migration adds this account, which is an editor.
const admin_id: Str = "1"

data TokenOwner is Row { id: Int, role: Role }

// The admin's token is a setting. Every other is stored, as its hash.
pub fn sign_in(request: http.SignInRequest, admin_token: keys.Key) -> auth.SignIn<Text> {
  proof = auth.verify_key("ADMIN_TOKEN", request.bearer(), admin_token) catch e {
    return auth.key_unavailable(e)
  }

  if proof is not none {
    return auth.by_proof_lookup(proof, _ => :found(copy admin_id, Int(Role.editor)))
  }

  auth.by_hash(request.bearer(), hash => {
    owner = Accounts.whole().find_by_token<TokenOwner>("token_hash", hash) else return :unknown
    :found("{owner.id}", Int(owner.role))
  })
}

// ## Tables

pub type Accounts {}

Accounts is tables.OfMember {
  name = "account"
  member_column = "id"
}

pub fn accounts_for_editor(editor: Staff<Text>) -> sql.Writable<Accounts, sql.Everyone> {
  Accounts.whole().for_staff(editor)
}

pub type Datasets {}
Datasets is tables.Shared { name = "dataset" }

pub Datasets is row_ids.Table {
  Key = Int
  fn column() -> row_ids.Column { Datasets.whole().ids_in("id") }
}

// The whole desk shares its data.
pub fn datasets(_: SignedIn<Text>) -> sql.Writable<Datasets, sql.Everyone> { Datasets.rows() }

pub type Tables {}

Tables is tables.Shared {
  name = "data_table"
  fixed = ["dataset_id", "columns", "key_columns", "row_count", "csv", "reading", "rows_skipped"]
}

pub Tables is row_ids.Table {
  Key = Int
  fn column() -> row_ids.Column { Tables.whole().ids_in("id") }
}

pub fn data_tables(_: SignedIn<Text>) -> sql.Writable<Tables, sql.Everyone> { Tables.rows() }

pub type Charts {}
Charts is tables.Shared { name = "chart" }

pub Charts is row_ids.Table {
  Key = Int
  fn column() -> row_ids.Column { Charts.whole().ids_in("id") }
}

pub fn charts(_: SignedIn<Text>) -> sql.Rows<Charts> { Charts.rows().read_only() }

pub fn charts_for_editor(_: Staff<Text>) -> sql.Writable<Charts, sql.Everyone> { Charts.rows() }

// A reporter's write can't reach a published chart, even if a handler forgets `check_may_change`.
pub fn charts_to_change(user: MaybeStaff<Text>) -> sql.Writable<Charts, sql.Everyone> {
  if user.staff is none { Charts.rows().restrict_to("not is_published") } else { Charts.rows() }
}

// A correction changes where a table's charts would move, so it ends any review of them. This is
// the one write to a published chart that a reporter can cause.
pub fn raise_revisions(edit tx: Tx, table_id: Int) {
  tx.execute("update {Charts.rows()} set revision = revision + 1 where table_id = {table_id}")
}

pub fn may_change(user: MaybeStaff<Text>, is_published: Bool) -> Bool {
  not is_published or user.staff is not none
}

pub fn check_may_change(user: MaybeStaff<Text>, is_published: Bool) {
  if not may_change(user, is_published) {
    fail error.forbidden("Only an editor may change a published chart.")
  }
}
