// A demo is a presenter's private tenant, filled with copies of the stories that they chose.
import error
import format { Flat }
import json { Json }
import sql { Row }
import time { Date, days_between }
import server/db { Page, Tx }
import server/http { Created }
import server/row
import server/row_ids { Id }
import server/verbs { Verbs }
import ./access { Demos, Login, Presenter }
import ./change_plan { Change, Needs }
import ./choices { ChosenStory, StoryNames }
import ./dataset { Dataset }
import ./demo_rows
import ./master
import ./record { Record, RecordKey, Title, is_mid_calendar, is_moved, is_near }
import ./requests { Paging }
import ./reset_plan { Plan }
import ./stale
import ./stories { StoryName }

const max_demos_each = 100

pub fn add_routes(edit router: http.Router<Login>) {
  router.query("GET /demos", list_demos)
  router.query("GET /demos/:id", show_demo)
  router.change("DELETE /demos/:id", delete_demo)
  router.with(http.Options { cpu: 2s }, group => {
    group.change("POST /demos", create_demo)
    group.change("POST /demos/:id/reset", reset_demo)
    group.change("PATCH /demos/:id", change_demo)
    group.change("POST /demos/:id/preview", preview_change, key: :ignored)
  })
}

pub fn today() -> Date { time.date(Clock.now()) }

pub data Demo {
  id: Id<Demos>,
  name: Text,
  size_limit: Int,
  day: Date,  // When it was made or last reset.
}

pub Demo is Json
pub Demo is Row

// A demo's dates are stored as of its day, but its presenter reads and sends them as of today. So
// each record goes through one of these two, and a request takes `today` from the clock just once.

pub fn Demo.shown(self, stored: Record, today: Date) -> Record {
  claim if succeeds { is_moved(result, stored, days_between(@day, today)) }
  claim if is_near(stored, @day) and is_mid_calendar(today) { succeeds }

  stored.moved(days_between(@day, today)) catch _ { fail near_end_of_calendar() }
}

pub fn Demo.to_store(self, sent: Record, today: Date) -> Record {
  claim if succeeds { is_moved(sent, result, days_between(@day, today)) }
  claim if is_near(sent, today) and is_mid_calendar(@day) { succeeds and is_near(result, @day) }

  sent.moved(days_between(today, @day)) catch _ { fail near_end_of_calendar() }
}

fn near_end_of_calendar() -> error.Error {
  error.other("the clock is near the end of the calendar")
}

// Someone else's demo gets 404, as if it didn't exist.
pub fn find(presenter: Presenter, edit tx: Tx, id: Int) -> Demo {
  error.found(tx.find<Demo>(access.demos_for_presenter(presenter), id))
}

pub fn count_records(presenter: Presenter, edit tx: Tx, id: Int) -> Int {
  row.required(tx.one<Int>("select count(*) from {access.records_for_presenter(presenter, id)}"))
}

// ## Showing

data DemoView is Json {
  id: Id<Demos>,
  name: Text,
  size_limit: Int,
  size: Int,
  day: Date,
  stories: List<ChosenStory>,
}

DemoView is row_ids.Searchable { skip stories }  // They last as long as their demo.

fn show_demo(presenter: Presenter, edit tx: Tx, id: Int) -> DemoView {
  demo = find(presenter, edit tx, id)
  DemoView {
    id: demo.id,
    name: demo.name,
    size_limit: demo.size_limit,
    size: count_records(presenter, edit tx, id),
    day: demo.day,
    stories: choices.show(presenter, edit tx, id),
  }
}

fn list_demos(presenter: Presenter, edit tx: Tx, paging: Paging) -> Page<Demo> {
  tx.page<Demo>(access.demos_for_presenter(presenter), "id", paging.page())
}

// ## Making and deleting

type SizeLimit = Int where 1 <= it <= 5_000
data NewDemo is Json { name: Title, size_limit: SizeLimit, stories: StoryNames }

fn create_demo(presenter: Presenter, edit tx: Tx, new: NewDemo) -> Created<DemoView> {
  choices.check_no_repeats(new.stories)

  demos = access.demos_for_presenter(presenter)
  if row.required(tx.one<Int>("select count(*) from {demos}")) >= max_demos_each {
    fail error.conflict("you can have {max_demos_each} demos", code: "over_quota")
  }

  choices.check_exist(presenter, edit tx, new.stories, listed: [])
  demo = row.required(tx.execute_one<Demo>("""
    insert into {demos} (name, size_limit, day) values ({new.name}, {new.size_limit}, {today()})
    returning *
    """))
  refill(presenter, edit tx, demo, new.stories, demo.day)
  Created(show_demo(presenter, edit tx, demo.id.value))
}

// Its records go with it, pinned or not.
fn delete_demo(presenter: Presenter, edit tx: Tx, id: Int) {
  tx.must_change("delete from {access.demos_for_presenter(presenter)} where id = {id}")
}

// ## Resetting

fn reset_demo(presenter: Presenter, edit tx: Tx, id: Int) -> DemoView {
  demo = find(presenter, edit tx, id)
  refill(presenter, edit tx, demo, choices.listed_names(presenter, edit tx, id), today())
  show_demo(presenter, edit tx, id)
}

// Replaces the demo's contents with its pinned records, all that they require, and fresh copies of
// the stories that fit, with every date moved to `day`.
fn refill(presenter: Presenter, edit tx: Tx, demo: Demo, names: [StoryName], day: Date) {
  // What's saved is the plan for this demo's limit and day, just as it was made.
  claim if succeeds {
    demo_rows.save returned _ and demo_rows.move_dates returned _
  }

  claim before demo_rows.save(_, _, _, saved, removed, fresh) {
    any reset_plan.reset(before, _, _, _, limit, planned_day) returned made {
      before.day == demo.day
        and limit == demo.size_limit
        and planned_day == day
        and identical(saved, made.tenant)
        and removed == keys_besides(before, made.kept)
        and fresh == keys_besides(made.tenant, made.kept)
    }
  }

  claim before demo_rows.move_dates(_, _, saved, saved_kept) {
    last reset_plan.reset(_, _, _, _, _, _) returned made
      and identical(saved, made.tenant)
      and saved_kept == made.kept
  }

  // The master can't change between one read of it and the next.
  claim before stories.find_contents(_, _) { access.hold_master returned _ }
  claim before master.find_revisions(_, _) { access.hold_master returned _ }

  demo_rows.prefer_indexes(edit tx)
  rows = access.records_for_presenter(presenter, demo.id.value)
  held = demo_rows.load(edit tx, rows, demo.day)
  tried = choices.load_candidates(presenter, edit tx, names, day)

  slices = tried.map(story => story.slice)
  Plan { tenant, kept, outcomes } = reset_plan.reset(
    held.dataset, held.pinned, held.own, slices, demo.size_limit, day,
  ) catch e {
    match e {
      dataset.NoSuchRecord(_) => panic("a pinned record is in its demo")
      record.OutsideCalendar(_) => fail near_end_of_calendar()
    }
  }

  (removed, fresh) = (keys_besides(held.dataset, kept), keys_besides(tenant, kept))
  old_copies = demo_rows.save(edit tx, rows, held, tenant, removed, fresh)
  demo_rows.move_dates(edit tx, rows, tenant, kept)
  chosen = choices.after_trying(tried, outcomes, old_copies)
  choices.save(presenter, edit tx, demo.id.value, names, chosen)
  tx.must_change(
    "update {access.demos_for_presenter(presenter)} set day = {day}, has_all_needs = true where id = {demo.id}"
  )
}

fn keys_besides(dataset: Dataset, kept: [RecordKey]) -> List<RecordKey> {
  claim every key: RecordKey {
    result.has(key) == (dataset.records.has(key) and not kept.has(key))
  }

  excluded = Set.of(kept)
  dataset.records.keys().filter(key => not excluded.has(key))
}

// ## Changing

data DemoPatch { name: Title? = none, size_limit: SizeLimit? = none, stories: StoryNames? = none }
DemoPatch is Json { null_is_none = false }

// The keys of the records that came and went, sorted.
data Difference is Json { added: List<RecordKey>, removed: List<RecordKey> }

data ChangeView is Json { demo: Flat<DemoView>, difference: Flat<Difference> }
ChangeView is row_ids.Searchable { skip difference }

fn change_demo(presenter: Presenter, edit tx: Tx, id: Int, patch: DemoPatch) -> ChangeView {
  before = find(presenter, edit tx, id)
  listed = choices.listed_names(presenter, edit tx, id)
  if patch.stories is some(names) {
    choices.check_no_repeats(names)
    choices.check_exist(presenter, edit tx, names, listed)
  }

  demo = Demo {
    ..before,
    name: patch.name else before.name,
    size_limit: patch.size_limit else before.size_limit,
  }

  difference = if patch.stories is none and patch.size_limit is none {
    Difference { added: [], removed: [] }
  } else {
    change_stories(presenter, edit tx, demo, patch.stories else listed)
  }

  tx.save(access.demos_for_presenter(presenter), before, demo)
  ChangeView { demo: Flat(show_demo(presenter, edit tx, id)), difference: Flat(difference) }
}

// Makes the change and undoes it, so the two can't differ.
fn preview_change(presenter: Presenter, edit tx: Tx, id: Int, patch: DemoPatch) -> ChangeView {
  claim if succeeds {
    last change_demo(_, _, changed_id, sent) returned made
      and changed_id == id
      and sent == patch
      and identical(result, made)
  }

  claim after change_demo(_, _, _, _) returned _ { Tx.rollback called }

  view = change_demo(presenter, edit tx, id, patch)
  tx.rollback()
  view
}

// Drops the included stories that aren't in `names`, and tries those of `names` that aren't
// included. The others are saved as they were, and so are just as stale.
fn change_stories(presenter: Presenter, edit tx: Tx, demo: Demo, names: [StoryName]) -> Difference {
  // What's saved is just how the plan for this demo's limit differs from what the demo held.
  claim if succeeds { demo_rows.save returned _ }
  claim before demo_rows.save(_, _, _, saved, removed, fresh) {
    any change_plan.decide(before, _, _, _, _, limit) returned made {
      before.day == demo.day
        and limit == demo.size_limit
        and identical(saved, made.tenant)
        and fresh == keys_only_in(made.tenant, before)
        and removed == keys_only_in(before, made.tenant)
    }
  }

  claim before stories.find_contents(_, _) { access.hold_master returned _ }
  claim before master.find_revisions(_, _) { access.hold_master returned _ }

  included = choices.load_included(presenter, edit tx, demo.id.value)
  staying = included.filter(choice => names.any(name => name == choice.name))
  dropped = included.filter(choice => names.all(name => name != choice.name))
  if not dropped.is_empty() and not has_all_needs(presenter, edit tx, demo) {
    fail error.conflict("reset this demo before you drop a story from it", code: "reset_first")
  }

  demo_rows.prefer_indexes(edit tx)
  rows = access.records_for_presenter(presenter, demo.id.value)
  held = demo_rows.load(edit tx, rows, demo.day)
  others = names.filter(name => included.all(choice => choice.name != name))
  tried = choices.load_candidates(presenter, edit tx, others, demo.day)

  needs = Needs {
    dropped: dropped.flat_map(choice => copy choice.needed),
    staying: staying.flat_map(choice => copy choice.needed),
  }

  slices = tried.map(story => story.slice)
  Change { tenant, outcomes } = change_plan.decide(
    held.dataset, held.pinned, held.own, needs, slices, demo.size_limit,
  ) catch e {
    match e {
      change_plan.OverLimit(over) => fail over_limit(over.size)
      record.OutsideCalendar(_) => fail near_end_of_calendar()
    }
  }

  (added, removed) = (keys_only_in(tenant, held.dataset), keys_only_in(held.dataset, tenant))
  old_copies = demo_rows.save(edit tx, rows, held, tenant, removed, fresh: added)
  chosen = staying + choices.after_trying(tried, outcomes, old_copies)
  choices.save(presenter, edit tx, demo.id.value, names, chosen)
  Difference { added, removed }
}

pub fn has_all_needs(presenter: Presenter, edit tx: Tx, demo: Demo) -> Bool {
  row.required(
    tx.one<Bool>(
      "select has_all_needs from {access.demos_for_presenter(presenter)} where id = {demo.id}"
    )
  )
}

// Whether one of the demo's included stories needed the record when it was last copied in.
pub fn was_needed(presenter: Presenter, edit tx: Tx, demo: Demo, key: RecordKey) -> Bool {
  tx.one<Int>("""
    select 1 from {access.choices_for_presenter(presenter, demo.id.value)}
    where status = 'included' and {key} = any(needed) limit 1
    """)
    is not none
}

fn over_limit(size: Int) -> error.Error {
  error.conflict("{size} records would stay, which is over the limit", code: "over_limit")
}

fn keys_only_in(these: Dataset, others: Dataset) -> List<RecordKey> {
  claim every key: RecordKey {
    result.has(key) == (these.records.has(key) and not others.records.has(key))
  }

  these.records.keys().filter(key => not others.records.has(key)).sorted()
}
