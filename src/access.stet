// Who is calling, and which rows they may reach. A statement takes each table from one of these
// functions, so a handler can't forget a rule.

import error
import json { Json }
import keys
import sql { Row }
import server/auth
import server/db { Tx }
import server/http { MaybeStaff, SignedIn, Staff }
import server/row_ids
import server/tables
import server/verbs

// ## Callers
// A handler takes a Reader if it only reads, an Editor if it's a write for editors alone, and a
// Writer for any other write. Only those two can get rows to write to.

// In order of rank, since the library knows a role by its number.
pub type Role = reporter | editor
pub Role is Json
pub Role is Row

// The first migration adds this account, which is an editor.
const admin_id = 1

// `token_hash` is none for the admin's token, which no request can end.
pub type Identity { account: Int, token_hash: [u8; 32]? }

fn account_id(identity: Identity) -> Text { "{identity.account}" }

data TokenOwner is Row { id: Int, role: Role }

// The admin's token is a setting. Every other is stored, as its hash.
pub fn sign_in(request: http.SignInRequest, admin_token: keys.Key) -> auth.SignIn<Identity> {
  proof = auth.verify_key("ADMIN_TOKEN", request.bearer(), admin_token) catch e {
    return auth.key_unavailable(e)
  }

  if proof is not none {
    admin = Identity { account: admin_id, token_hash: none }
    return auth.by_proof_lookup_with_id(proof, _ => :found(admin, Int(Role.editor)), account_id)
  }

  found = auth.by_hash_with_id(request.bearer(), find_owner, account_id)

  // `:down` has the library read the body and ask again. Otherwise it gives 503, and not 401, for a
  // token that's ended while a slow body arrives.
  if found is :known(_) and request.with_body() is none { :down } else { found }
}

fn find_owner(take hash: [u8; 32]) -> auth.LookupResult<Identity> {
  owner = Accounts.whole().find_by_token<TokenOwner>("token_hash", hash) else return :unknown
  :found(Identity { account: owner.id, token_hash: hash }, Int(owner.role))
}

pub type Reader = SignedIn<Identity>

// `staff` is none for a reporter.
pub check Writer { pub readonly caller: Reader, pub readonly staff: Staff<Identity>? }

pub Writer is verbs.Caller<Identity> {
  checks = ["token in force"]

  fn admit(take by: MaybeStaff<Identity>, _: (), edit tx: Tx) -> Writer {
    check_token(by.caller, edit tx)
    Writer { caller: by.caller, staff: by.staff }
  }
}

pub check Editor { pub readonly caller: Reader, staff: Staff<Identity> }

pub Editor is verbs.Caller<Identity> {
  checks = ["token in force"]

  fn admit(take by: Staff<Identity>, _: (), edit tx: Tx) -> Editor {
    caller = http.caller_of_staff(by)
    check_token(caller, edit tx)
    Editor { caller, staff: by }
  }
}

// A token may be ended after `sign_in`, which doesn't wait for a large upload. So a write looks at
// it again in its own transaction. That's serializable, so if it races with the ending, it counts
// as coming first or is run again. A lock here would let the token's holder keep the ending
// waiting.
fn check_token(caller: Reader, edit tx: Tx) {
  hash = caller.id.token_hash else return
  own = Accounts.readable(caller.owner())
  if tx.one<Int>("select id from {own} where token_hash = {hash}") is none {
    fail error.new(401, "That token has been ended.")
  }
}

// ## Tables

pub type Accounts {}

Accounts is tables.OfMember {
  name = "account"
  member_column = "id"
}

pub fn accounts_for_editor(editor: Editor) -> sql.Writable<Accounts, sql.Everyone> {
  Accounts.whole().for_staff(editor.staff)
}

pub type Datasets {}
Datasets is tables.Shared { name = "dataset" }

pub Datasets is row_ids.Table {
  Key = Int
  fn column() -> row_ids.Column { Datasets.whole().ids_in("id") }
}

// The whole desk shares its data.
pub fn datasets(_: Reader) -> sql.Rows<Datasets> { Datasets.rows().read_only() }

pub fn datasets_to_change(_: Writer) -> sql.Writable<Datasets, sql.Everyone> { Datasets.rows() }

pub type Tables {}

Tables is tables.Shared {
  name = "data_table"
  fixed = ["dataset_id", "columns", "key_columns", "row_count", "csv", "reading", "rows_skipped"]
}

pub Tables is row_ids.Table {
  Key = Int
  fn column() -> row_ids.Column { Tables.whole().ids_in("id") }
}

pub fn data_tables(_: Reader) -> sql.Rows<Tables> { Tables.rows().read_only() }

pub fn tables_to_change(_: Writer) -> sql.Writable<Tables, sql.Everyone> { Tables.rows() }

pub type Charts {}
Charts is tables.Shared { name = "chart" }

pub Charts is row_ids.Table {
  Key = Int
  fn column() -> row_ids.Column { Charts.whole().ids_in("id") }
}

pub fn charts(_: Reader) -> sql.Rows<Charts> { Charts.rows().read_only() }

pub fn charts_for_editor(_: Editor) -> sql.Writable<Charts, sql.Everyone> { Charts.rows() }

// A reporter's write can't reach a published chart, even if a handler forgets `check_may_change`.
pub fn charts_to_change(user: Writer) -> sql.Writable<Charts, sql.Everyone> {
  if user.staff is none { Charts.rows().restrict_to("not is_published") } else { Charts.rows() }
}

// A correction changes where a table's charts would move, so it ends any review of them. This is
// the one write to a published chart that a reporter can cause.
pub fn raise_revisions(_: Writer, edit tx: Tx, table_id: Int) {
  tx.execute("update {Charts.rows()} set revision = revision + 1 where table_id = {table_id}")
}

pub fn may_change(user: Writer, is_published: Bool) -> Bool {
  not is_published or user.staff is not none
}

pub fn check_may_change(user: Writer, is_published: Bool) {
  if not may_change(user, is_published) {
    fail error.forbidden("Only an editor may change a published chart.")
  }
}
