// The tables, and the rules that the database keeps.
import server/db
import server/idempotency_sql

pub type Migrations {}

// At startup the server runs any of these that it hasn't run before. To change a table, add a step
// at the end, and never edit one that has run.
pub Migrations is db.Schema {
  steps = [
    // Another app has another id, so neither starts on the other's database. Only change it if you
    // copy this project to begin a new app.
    db.app_id("a96ebb0359925dba"),
    idempotency_sql.create_table,
    db.step(
      "create_account",
      """
        create table account (
          id bigserial primary key,
          name text not null,
          role text not null,
          token_hash bytea unique);
        insert into account (name, role) values ('admin', 'admin')
        """,
    ),
    db.step(
      "create_master",
      """
        create table master (
          id boolean primary key default true check (id),
          day date not null);
        create table master_record (
          key text collate "C" primary key,
          parent text collate "C" references master_record deferrable initially deferred,
          title text not null,
          notes text not null,
          cents bigint,
          opened_on date not null,
          due_on date,
          closed_on date);
        create index master_record_by_parent on master_record (parent)
        """,
    ),
    db.step(
      "create_story",
      """
        create table story (
          name text collate "C" primary key,
          title text not null,
          description text not null);
        create table story_record (
          story text collate "C" not null references story on delete cascade,
          key text collate "C" not null references master_record,
          primary key (story, key));
        create index story_record_by_key on story_record (key)
        """,
    ),
  ]
}
