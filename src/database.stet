// The SQL schema.
import server/db
import server/db_rules
import server/idempotency_sql

pub type Migrations {}

// At startup the server runs any of these that it hasn't run before. To change a table, add a step
// at the end, and never edit one that has run.
pub Migrations is db.Schema {
  steps = [
    db.app_id("119853262fe5ddff"),
    idempotency_sql.create_table,
    db.step(
      "create_account",
      """
        create table account (
          id bigserial primary key,
          name text not null,
          role text not null,
          token_hash bytea unique);
        insert into account (name, role) values ('admin', 'editor')
        """,
    ),
    db.step(
      "create_dataset",
      "create table dataset (id bigserial primary key, name text not null unique)",
    ),
    db.step(
      "create_data_table",
      """
        create table data_table (
          id bigserial primary key,
          dataset_id bigint not null references dataset,
          columns text[] not null,
          key_columns text[] not null,
          row_count bigint not null,
          csv text not null,
          uploaded_at timestamptz not null default now(),
          unique (dataset_id, id))
        """,
    ),
    db.step(
      "create_chart",
      """
        create table chart (
          id bigserial primary key,
          title text not null,
          table_id bigint not null references data_table on delete restrict,
          definition text not null,
          is_published boolean not null default false,
          revision bigint not null default 1);
        create index chart_by_table on chart (table_id, id)
        """,
    ),
    db.step(
      "add_corrections",
      "alter table data_table add column corrections text not null default '\{}'",
    ),
    // An editor's approval names a revision, so no two states of a chart may share one.
    db_rules.on_update("revision_rises", "chart", "new.revision > old.revision"),
    db.step("add_reading", "alter table data_table add column reading text not null default '\{}'"),
    db.step(
      "add_rows_skipped",
      "alter table data_table add column rows_skipped bigint not null default 0",
    ),
    // It has no foreign key, since that table may be deleted. Its id is never used again.
    db.step("add_corrected_for", "alter table data_table add column corrected_for bigint"),
  ]
}
