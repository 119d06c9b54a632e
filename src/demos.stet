// A demo is a presenter's private tenant, filled with copies of the stories that they chose.
import error
import format { Flat }
import json { Json }
import sql { Row }
import time { Date, days_between }
import server/db { Page, Tx }
import server/http { Created }
import server/row
import server/row_ids { Id }
import server/verbs { Verbs }
import ./access { DemoRecords, Demos, Login, Presenter }
import ./change_plan { Change, Needs }
import ./choices { ChosenStory, StoryNames }
import ./dataset { Dataset }
import ./master { Revision }
import ./record { Record, RecordKey, Title, is_mid_calendar, is_moved, is_near }
import ./requests { Paging }
import ./reset_plan { Plan }
import ./stale
import ./stories { StoryName }

const max_demos_each = 100

pub fn add_routes(edit router: http.Router<Login>) {
  router.query("GET /demos", list_demos)
  router.query("GET /demos/:id", show_demo)
  router.change("DELETE /demos/:id", delete_demo)
  router.with(http.Options { cpu: 2s }, group => {
    group.change("POST /demos", create_demo)
    group.change("POST /demos/:id/reset", reset_demo)
    group.change("PATCH /demos/:id", change_demo)
    group.change("POST /demos/:id/preview", preview_change, key: :ignored)
  })
}

pub fn today() -> Date { time.date(Clock.now()) }

pub data Demo {
  id: Id<Demos>,
  name: Text,
  size_limit: Int,
  day: Date,  // When it was made or last reset.
}

pub Demo is Json
pub Demo is Row

// A demo's dates are stored as of its day, but its presenter reads and sends them as of today. So
// each record goes through one of these two, and a request takes `today` from the clock just once.

pub fn Demo.shown(self, stored: Record, today: Date) -> Record {
  claim if succeeds { is_moved(result, stored, days_between(@day, today)) }
  claim if is_near(stored, @day) and is_mid_calendar(today) { succeeds }

  stored.moved(days_between(@day, today)) catch _ { fail near_end_of_calendar() }
}

pub fn Demo.to_store(self, sent: Record, today: Date) -> Record {
  claim if succeeds { is_moved(sent, result, days_between(@day, today)) }
  claim if is_near(sent, today) and is_mid_calendar(@day) { succeeds and is_near(result, @day) }

  sent.moved(days_between(today, @day)) catch _ { fail near_end_of_calendar() }
}

fn near_end_of_calendar() -> error.Error {
  error.other("the clock is near the end of the calendar")
}

// Someone else's demo gets 404, as if it didn't exist.
pub fn find(presenter: Presenter, edit tx: Tx, id: Int) -> Demo {
  error.found(tx.find<Demo>(access.demos_for_presenter(presenter), id))
}

pub fn count_records(presenter: Presenter, edit tx: Tx, id: Int) -> Int {
  row.required(tx.one<Int>("select count(*) from {access.records_for_presenter(presenter, id)}"))
}

// ## Showing

data DemoView is Json {
  id: Id<Demos>,
  name: Text,
  size_limit: Int,
  size: Int,
  day: Date,
  stories: List<ChosenStory>,
}

DemoView is row_ids.Searchable { skip stories }  // They last as long as their demo.

fn show_demo(presenter: Presenter, edit tx: Tx, id: Int) -> DemoView {
  demo = find(presenter, edit tx, id)
  DemoView {
    id: demo.id,
    name: demo.name,
    size_limit: demo.size_limit,
    size: count_records(presenter, edit tx, id),
    day: demo.day,
    stories: choices.show(presenter, edit tx, id),
  }
}

fn list_demos(presenter: Presenter, edit tx: Tx, paging: Paging) -> Page<Demo> {
  tx.page<Demo>(access.demos_for_presenter(presenter), "id", paging.page())
}

// ## Making and deleting

type SizeLimit = Int where 1 <= it <= 5_000
data NewDemo is Json { name: Title, size_limit: SizeLimit, stories: StoryNames }

fn create_demo(presenter: Presenter, edit tx: Tx, new: NewDemo) -> Created<DemoView> {
  choices.check_no_repeats(new.stories)

  demos = access.demos_for_presenter(presenter)
  if row.required(tx.one<Int>("select count(*) from {demos}")) >= max_demos_each {
    fail error.conflict("you can have {max_demos_each} demos", code: "over_quota")
  }

  choices.check_exist(presenter, edit tx, new.stories, listed: [])
  demo = row.required(tx.execute_one<Demo>("""
    insert into {demos} (name, size_limit, day) values ({new.name}, {new.size_limit}, {today()})
    returning *
    """))
  refill(presenter, edit tx, demo, new.stories, demo.day)
  Created(show_demo(presenter, edit tx, demo.id.value))
}

// Its records go with it, pinned or not.
fn delete_demo(presenter: Presenter, edit tx: Tx, id: Int) {
  tx.must_change("delete from {access.demos_for_presenter(presenter)} where id = {id}")
}

// ## Resetting

fn reset_demo(presenter: Presenter, edit tx: Tx, id: Int) -> DemoView {
  demo = find(presenter, edit tx, id)
  refill(presenter, edit tx, demo, choices.listed_names(presenter, edit tx, id), today())
  show_demo(presenter, edit tx, id)
}

// Replaces the demo's contents with its pinned records, all that they require, and fresh copies of
// the stories that fit, with every date moved to `day`.
fn refill(presenter: Presenter, edit tx: Tx, demo: Demo, names: [StoryName], day: Date) {
  // What's saved is the plan for this demo's limit and day, just as it was made.
  claim if succeeds { replace_records returned _ }
  claim before replace_records(_, _, saved, saved_kept) {
    any reset_plan.reset(before, _, _, _, limit, planned_day) returned made {
      before.day == demo.day
        and limit == demo.size_limit
        and planned_day == day
        and identical(saved, made.tenant)
        and saved_kept == made.kept
    }
  }

  // The master can't change between one read of it and the next.
  claim before stories.find_contents(_, _) { access.hold_master returned _ }
  claim before master.find_revisions(_, _) { access.hold_master returned _ }

  records = access.records_for_presenter(presenter, demo.id.value)
  Held { current, pinned, own } = load_held(edit tx, records, demo.day)
  tried = choices.load_candidates(presenter, edit tx, names, day)

  Plan { tenant, kept, outcomes } = reset_plan.reset(
    current,
    pinned,
    own,
    tried.map(story => story.slice),
    demo.size_limit,
    day,
  ) catch e {
    match e {
      dataset.NoSuchRecord(_) => panic("a pinned record is in its demo")
      record.OutsideCalendar(_) => fail near_end_of_calendar()
    }
  }

  old_copies = replace_records(edit tx, records, tenant, kept)
  chosen = choices.after_trying(tried, outcomes, old_copies)
  choices.save(presenter, edit tx, demo.id.value, names, chosen)
  tx.must_change(
    "update {access.demos_for_presenter(presenter)} set day = {day}, has_all_needs = true where id = {demo.id}"
  )
}

data Held {
  current: Dataset,
  pinned: List<RecordKey>,
  own: List<RecordKey>,  // The records that the presenter added.
}

// Postgres plans by statistics that may be those of tiny demos. It would then scan every demo for
// each of this one's records, to see whose it is. This has it use indexes until the commit. A scan
// that it can't avoid then looks costly enough to compile, which takes longer than running it.
fn prefer_indexes(edit tx: Tx) {
  tx.execute("set local enable_seqscan = off")
  tx.execute("set local jit = off")
}

fn load_held(edit tx: Tx, records: sql.Writable<DemoRecords>, day: Date) -> Held {
  prefer_indexes(edit tx)
  Held {
    current: Dataset.of(day, tx.all<Record>("select * from {records}"))
      else panic("the database keeps each parent"),
    pinned: tx.all<RecordKey>("select key from {records} where is_pinned"),
    own: tx.all<RecordKey>("select key from {records} where revision is null"),
  }
}

data Copied is Row { record: Record, revision: Int? }

// Saves the tenant's records, and returns the keys of the old copies among those that are kept.
fn replace_records(
  edit tx: Tx,
  records: sql.Writable<DemoRecords>,
  tenant: Dataset,
  kept: [RecordKey],
) -> List<RecordKey> {
  // One row is sent for each of the tenant's records, with its original's revision.
  claim if succeeds { Tx.insert_all returned _ }
  claim before Tx.insert_all<DemoRecords, sql.OneOwner, Copied>(_, _, sent, _) {
    sent.map(each => each.record) == tenant.records.values()
      and last master.find_revisions(_, _) returned found
      and every each in sent { each.revision == found.get(each.record.key) }
  }

  // The kept rows stay in place, with their pins and revisions. Only their dates can differ.
  tx.execute("delete from {records} where key not in (select unnest({kept}::text[]))")
  kept_copies = tx.all<Revision>("select key, revision from {records} where revision is not null")

  latest = master.find_revisions(edit tx, tenant.records.keys())
  copies = tenant.records.map((key, each) => Copied { record: each, revision: latest.get(key) })
  _ = tx.insert_all(records, copies, """
    (key) do update set
      opened_on = excluded.opened_on, due_on = excluded.due_on, closed_on = excluded.closed_on
    """)

  old_among(kept_copies, latest)
}

// A copy is old if its original has another revision now, or is gone.
fn old_among(copies: [Revision], latest: Map<RecordKey, Int>) -> List<RecordKey> {
  claim every key: RecordKey {
    result.has(key) == any each in copies {
      each.key == key and not (latest.has(key) and latest[key] == each.revision)
    }
  }

  copies.filter(each => latest.get(each.key) != each.revision).map(each => copy each.key)
}

// ## Changing

data DemoPatch { name: Title? = none, size_limit: SizeLimit? = none, stories: StoryNames? = none }
DemoPatch is Json { null_is_none = false }

// The keys of the records that came and went, sorted.
data Difference is Json { added: List<RecordKey>, removed: List<RecordKey> }

data ChangeView is Json { demo: Flat<DemoView>, difference: Flat<Difference> }
ChangeView is row_ids.Searchable { skip difference }

fn change_demo(presenter: Presenter, edit tx: Tx, id: Int, patch: DemoPatch) -> ChangeView {
  before = find(presenter, edit tx, id)
  listed = choices.listed_names(presenter, edit tx, id)
  if patch.stories is some(names) {
    choices.check_no_repeats(names)
    choices.check_exist(presenter, edit tx, names, listed)
  }

  demo = Demo {
    ..before,
    name: patch.name else before.name,
    size_limit: patch.size_limit else before.size_limit,
  }

  difference = if patch.stories is none and patch.size_limit is none {
    Difference { added: [], removed: [] }
  } else {
    change_stories(presenter, edit tx, demo, patch.stories else listed)
  }

  tx.save(access.demos_for_presenter(presenter), before, demo)
  ChangeView { demo: Flat(show_demo(presenter, edit tx, id)), difference: Flat(difference) }
}

// Makes the change and undoes it, so the two can't differ.
fn preview_change(presenter: Presenter, edit tx: Tx, id: Int, patch: DemoPatch) -> ChangeView {
  claim if succeeds {
    last change_demo(_, _, changed_id, sent) returned made
      and changed_id == id
      and sent == patch
      and identical(result, made)
  }

  claim after change_demo(_, _, _, _) returned _ { Tx.rollback called }

  view = change_demo(presenter, edit tx, id, patch)
  tx.rollback()
  view
}

// Drops the included stories that aren't in `names`, and tries those of `names` that aren't
// included. The others are saved as they were, and so are just as stale.
fn change_stories(presenter: Presenter, edit tx: Tx, demo: Demo, names: [StoryName]) -> Difference {
  // What's saved is just how the plan for this demo's limit differs from what the demo held.
  claim if succeeds { save_difference returned _ }
  claim before save_difference(_, _, saved, difference) {
    any change_plan.decide(before, _, _, _, _, limit) returned made {
      before.day == demo.day
        and limit == demo.size_limit
        and identical(saved, made.tenant)
        and difference.added == keys_only_in(made.tenant, before)
        and difference.removed == keys_only_in(before, made.tenant)
    }
  }

  claim before stories.find_contents(_, _) { access.hold_master returned _ }
  claim before master.find_revisions(_, _) { access.hold_master returned _ }

  included = choices.load_included(presenter, edit tx, demo.id.value)
  staying = included.filter(choice => names.any(name => name == choice.name))
  dropped = included.filter(choice => names.all(name => name != choice.name))
  if not dropped.is_empty() and not has_all_needs(presenter, edit tx, demo) {
    fail error.conflict("reset this demo before you drop a story from it", code: "reset_first")
  }

  records = access.records_for_presenter(presenter, demo.id.value)
  Held { current, pinned, own } = load_held(edit tx, records, demo.day)
  others = names.filter(name => included.all(choice => choice.name != name))
  tried = choices.load_candidates(presenter, edit tx, others, demo.day)

  needs = Needs {
    dropped: dropped.flat_map(choice => copy choice.needed),
    staying: staying.flat_map(choice => copy choice.needed),
  }

  Change { tenant, outcomes } = change_plan.decide(
    current,
    pinned,
    own,
    needs,
    tried.map(story => story.slice),
    demo.size_limit,
  ) catch e {
    match e {
      change_plan.OverLimit(over) => fail over_limit(over.size)
      record.OutsideCalendar(_) => fail near_end_of_calendar()
    }
  }

  difference = Difference {
    added: keys_only_in(tenant, current),
    removed: keys_only_in(current, tenant),
  }

  old_copies = save_difference(edit tx, records, tenant, difference)
  chosen = staying + choices.after_trying(tried, outcomes, old_copies)
  choices.save(presenter, edit tx, demo.id.value, names, chosen)
  difference
}

pub fn has_all_needs(presenter: Presenter, edit tx: Tx, demo: Demo) -> Bool {
  row.required(
    tx.one<Bool>(
      "select has_all_needs from {access.demos_for_presenter(presenter)} where id = {demo.id}"
    )
  )
}

// Whether one of the demo's included stories needed the record when it was last copied in.
pub fn was_needed(presenter: Presenter, edit tx: Tx, demo: Demo, key: RecordKey) -> Bool {
  tx.one<Int>("""
    select 1 from {access.choices_for_presenter(presenter, demo.id.value)}
    where status = 'included' and {key} = any(needed) limit 1
    """)
    is not none
}

fn over_limit(size: Int) -> error.Error {
  error.conflict("{size} records would stay, which is over the limit", code: "over_limit")
}

fn keys_only_in(these: Dataset, others: Dataset) -> List<RecordKey> {
  claim every key: RecordKey {
    result.has(key) == (these.records.has(key) and not others.records.has(key))
  }

  these.records.keys().filter(key => not others.records.has(key)).sorted()
}

// Saves the records that came and went, and writes to none that stays. Returns the keys of the old
// copies among those that stay.
fn save_difference(
  edit tx: Tx,
  records: sql.Writable<DemoRecords>,
  tenant: Dataset,
  difference: Difference,
) -> List<RecordKey> {
  // One row is sent for each record that came, with its original's revision.
  claim if succeeds { Tx.insert_all returned _ }
  claim before Tx.insert_all<DemoRecords, sql.OneOwner, Copied>(_, _, sent, _) {
    sent.size == difference.added.size
      and last master.find_revisions(_, _) returned found
      and every at, each in sent {
        tenant.records.get(difference.added[at]) == each.record
          and each.revision == found.get(each.record.key)
      }
  }

  // `is true` has Postgres hash the keys, as `not in` does. As a join, it might compare each of
  // them with each record.
  tx.execute(
    "delete from {records} where (key in (select unnest({difference.removed}::text[]))) is true"
  )
  kept_copies = tx.all<Revision>("select key, revision from {records} where revision is not null")

  latest = master.find_revisions(edit tx, tenant.records.keys())
  copies =
    difference.added.map(key => Copied { record: tenant.records[key], revision: latest.get(key) })
  _ = tx.insert_all(records, copies)

  old_among(kept_copies, latest)
}
