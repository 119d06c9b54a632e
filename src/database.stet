// The tables, and the rules that the database keeps.
import server/db
import server/db_rules
import server/idempotency_sql

pub type Migrations {}

// At startup the server runs any of these that it hasn't run before. To change a table, add a step
// at the end, and never edit one that has run. If a version that lacks the step would damage demos,
// give it `block_rollback`, and that version won't start.
pub Migrations is db.Schema {
  steps = [
    // Another app has another id, so neither starts on the other's database. Only change it if you
    // copy this project to begin a new app.
    db.app_id("a96ebb0359925dba"),
    idempotency_sql.create_table,
    db.step(
      "create_account",
      """
        create table account (
          id bigserial primary key,
          name text not null,
          role text not null,
          token_hash bytea unique);
        insert into account (name, role) values ('admin', 'admin')
        """,
    ),
    db.step(
      "create_master",
      """
        create table master (
          id boolean primary key default true check (id),
          day date not null);
        create table master_record (
          key text collate "C" primary key,
          parent text collate "C" references master_record deferrable initially deferred,
          title text not null,
          notes text not null,
          cents bigint,
          opened_on date not null,
          due_on date,
          closed_on date);
        create index master_record_by_parent on master_record (parent)
        """,
    ),
    db.step(
      "create_story",
      """
        create table story (
          name text collate "C" primary key,
          title text not null,
          description text not null);
        create table story_record (
          story text collate "C" not null references story on delete cascade,
          key text collate "C" not null references master_record,
          primary key (story, key));
        create index story_record_by_key on story_record (key)
        """,
    ),
    // A record can only refer to one of the same demo, by the rule parent_in_same_demo at the end.
    // demo_story has no foreign key to story, since a demo outlasts a story that's deleted.
    db.step(
      "create_demo",
      """
        create table demo (
          id bigserial primary key,
          presenter_id bigint not null references account,
          name text not null,
          size_limit bigint not null,
          day date not null);
        create index demo_by_presenter on demo (presenter_id, id);
        create table demo_story (
          demo_id bigint not null references demo on delete cascade,
          position bigint not null,
          name text collate "C" not null,
          status text not null,
          primary key (demo_id, position));
        create table demo_record (
          demo_id bigint not null references demo on delete cascade,
          key text collate "C" not null,
          parent text collate "C",
          title text not null,
          notes text not null,
          cents bigint,
          opened_on date not null,
          due_on date,
          closed_on date,
          primary key (demo_id, key),
          constraint parent_in_same_demo foreign key (demo_id, parent)
            references demo_record deferrable initially deferred);
        create index demo_record_by_parent on demo_record (demo_id, parent)
        """,
    ),
    db_rules.always(
      "demo_within_limit",
      "demo",
      "size_limit >= (select count(*) from demo_record where demo_id = demo.id)",
    ),
    db.step("add_pins", "alter table demo_record add is_pinned boolean not null default false"),
    db_rules.on_delete(
      "pinned_record_stays",
      "demo_record",
      "not old.is_pinned or not exists (select 1 from demo where demo.id = old.demo_id)",
    ),
    // Revisions come from one sequence, so a story that's deleted and made again can't reuse one.
    db.step(
      "add_revisions",
      """
        alter table story add revision bigserial;
        alter table demo_story add revision bigint
        """,
    ),
    // A master record takes a new revision whenever it's added or changed, and a demo's copy has
    // the one that it was made from. A presenter's own record has none. Existing rows all start
    // at 0.
    db.step(
      "add_master_record_revisions",
      """
        alter table master_record add revision bigint not null default 0;
        create sequence master_record_revision owned by master_record.revision;
        alter table master_record alter revision set default nextval('master_record_revision')
        """,
    ).block_rollback(),
    db.step(
      "add_demo_record_revisions",
      """
        alter table demo_record add revision bigint default 0;
        alter table demo_record alter revision drop default
        """,
    ),
    db.step(
      "add_has_old_copy",
      "alter table demo_story add has_old_copy boolean not null default false",
    ),
    // An existing demo's records count as copied at its last reset, so this finds those whose
    // original has changed since then. Either of two things shows that it hasn't:
    // - One of the demo's stories needs it, and that story hasn't changed.
    // - Its row was last written before the reset, going by the transaction ids in xmin. A restore
    //   from a dump loses that order, and gives a demo and its stories different ids.
    db.step(
      "mark_old_copies",
      """
        with recursive needed (story, key) as (
          select story, key from story_record
          union
          select story, parent from needed join master_record using (key) where parent is not null)
        update demo_record held set revision = -1
        where not exists (
            select 1 from demo_story choice
            join story on story.name = choice.name and story.revision = choice.revision
            join needed on needed.story = story.name
            where choice.demo_id = held.demo_id and choice.status = 'included'
              and needed.key = held.key)
          and not exists (
            select 1 from master_record original
            where original.key = held.key and age(original.xmin) > (
              select age(demo.xmin) from demo
              join demo_story choice on choice.demo_id = demo.id and choice.position = 0
              where demo.id = held.demo_id and choice.xmin = demo.xmin))
        """,
    ),
    // The first admin's token is ADMIN_TOKEN. A stored one would outlast a change of that setting.
    db.step(
      "first_admin_has_no_stored_token",
      """
        update account set token_hash = null where id = 1;
        alter table account
          add constraint first_admin_has_no_stored_token check (id <> 1 or token_hash is null)
        """,
    ),
    // The keys that an included story needed when it was last copied in. Nothing recorded those
    // before, so an existing demo doesn't have them all until its next reset.
    db.step("add_story_needs", "alter table demo_story add needed text[] not null default '\{}'")
      .block_rollback(),
    db.step(
      "add_has_all_needs",
      "alter table demo add has_all_needs boolean not null default false",
    ).block_rollback(),
    // The next step checks each stored demo, and by old statistics might scan the table for each.
    db.step("analyze_demo_records", "analyze demo_record").ignorable(),
    // This takes over from the foreign key, and reads the demo's records twice at a commit. The key
    // looked up each one through whichever index the statistics favored, and if those were of tiny
    // demos, each lookup read the whole demo. An `except` is never planned as a loop like that.
    db_rules.always(
      "parent_in_same_demo",
      "demo",
      """
        not exists (
          select parent from demo_record where demo_id = demo.id and parent is not null
          except select key from demo_record where demo_id = demo.id)
        """,
    ).ignorable(),
    db.step(
      "drop_parent_foreign_key",
      """
        alter table demo_record drop constraint parent_in_same_demo;
        drop index demo_record_by_parent
        """,
    ).ignorable(),
  ]
}
