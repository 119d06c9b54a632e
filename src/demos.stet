// A demo is a presenter's private tenant, filled with copies of the stories that they chose.
import error
import json { Json }
import sql { Row }
import time { Date, days_between }
import server/db { Page, Tx }
import server/http { Created }
import server/row
import server/row_ids { Id }
import server/verbs { Verbs }
import ./access { DemoRecords, Demos, Login, Presenter }
import ./dataset { Dataset }
import ./master { Revision }
import ./plan { Outcome, Plan }
import ./record { Record, RecordKey, Title, is_mid_calendar, is_moved, is_near }
import ./requests { Paging }
import ./stale
import ./stories { StoryName }

const max_demos_each = 100

pub fn add_routes(edit router: http.Router<Login>) {
  router.query("GET /demos", list_demos)
  router.query("GET /demos/:id", show_demo)
  router.change("DELETE /demos/:id", delete_demo)
  router.with(http.Options { cpu: 2s }, group => {
    group.change("POST /demos", create_demo)
    group.change("POST /demos/:id/reset", reset_demo)
  })
}

pub fn today() -> Date { time.date(Clock.now()) }

pub data Demo {
  id: Id<Demos>,
  name: Text,
  size_limit: Int,
  day: Date,  // When it was made or last reset.
}

pub Demo is Json
pub Demo is Row

// A demo's dates are stored as of its day, but its presenter reads and sends them as of today. So
// each record goes through one of these two, and a request takes `today` from the clock just once.

pub fn Demo.shown(self, stored: Record, today: Date) -> Record {
  claim if succeeds { is_moved(result, stored, days_between(@day, today)) }
  claim if is_near(stored, @day) and is_mid_calendar(today) { succeeds }

  stored.moved(days_between(@day, today)) catch _ { fail near_end_of_calendar() }
}

pub fn Demo.to_store(self, sent: Record, today: Date) -> Record {
  claim if succeeds { is_moved(sent, result, days_between(@day, today)) }
  claim if is_near(sent, today) and is_mid_calendar(@day) { succeeds and is_near(result, @day) }

  sent.moved(days_between(today, @day)) catch _ { fail near_end_of_calendar() }
}

fn near_end_of_calendar() -> error.Error {
  error.other("the clock is near the end of the calendar")
}

// Someone else's demo gets 404, as if it didn't exist.
pub fn find(presenter: Presenter, edit tx: Tx, id: Int) -> Demo {
  error.found(tx.find<Demo>(access.own_demos(presenter), id))
}

pub fn count_records(presenter: Presenter, edit tx: Tx, id: Int) -> Int {
  row.required(tx.one<Int>("select count(*) from {access.own_records(presenter, id)}"))
}

// ## Showing

type Status = included | too_large | deleted | key_taken
Status is Json
Status is Row

data ChosenStory is Json, Row { name: StoryName, status: Status, is_stale: Bool }

data DemoView is Json {
  id: Id<Demos>,
  name: Text,
  size_limit: Int,
  size: Int,
  day: Date,
  stories: List<ChosenStory>,
}

DemoView is row_ids.Searchable { skip stories }  // They last as long as their demo.

fn chosen_stories(presenter: Presenter, edit tx: Tx, id: Int) -> List<ChosenStory> {
  tx.all<ChosenStory>("""
    select choice.name, choice.status, {stale.is_stale} as is_stale
    from {access.own_choices(presenter, id)} choice
    left join {access.stories()} story on story.name = choice.name
    order by choice.position
    """)
}

fn show_demo(presenter: Presenter, edit tx: Tx, id: Int) -> DemoView {
  demo = find(presenter, edit tx, id)
  DemoView {
    id: demo.id,
    name: demo.name,
    size_limit: demo.size_limit,
    size: count_records(presenter, edit tx, id),
    day: demo.day,
    stories: chosen_stories(presenter, edit tx, id),
  }
}

fn list_demos(presenter: Presenter, edit tx: Tx, paging: Paging) -> Page<Demo> {
  tx.page<Demo>(access.own_demos(presenter), "id", paging.page())
}

// ## Making and deleting

type SizeLimit = Int where 1 <= it <= 5_000
type StoryNames = List<StoryName> where 1 <= it.size <= 20
data NewDemo is Json { name: Title, size_limit: SizeLimit, stories: StoryNames }

fn create_demo(presenter: Presenter, edit tx: Tx, new: NewDemo) -> Created<DemoView> {
  if Set.of(new.stories).size < new.stories.size { fail requests.repeated("stories") }

  demos = access.own_demos(presenter)
  if row.required(tx.one<Int>("select count(*) from {demos}")) >= max_demos_each {
    fail error.conflict("you can have {max_demos_each} demos", code: "over_quota")
  }

  access.hold_master(presenter, edit tx)  // So a story that's found here is still there to copy.
  if new.stories.find_where(name => not stories.exists(edit tx, name)) is some(at) {
    fail no_such_story(at)
  }

  demo = row.required(tx.execute_one<Demo>("""
    insert into {demos} (name, size_limit, day) values ({new.name}, {new.size_limit}, {today()})
    returning *
    """))
  refill(presenter, edit tx, demo, new.stories, demo.day)
  Created(show_demo(presenter, edit tx, demo.id.value))
}

fn no_such_story(at: Int) -> error.Error {
  error.with_field(error.new(422, "there's no such story", code: "no_such_story"), "stories[{at}]")
}

// Its records go with it, pinned or not.
fn delete_demo(presenter: Presenter, edit tx: Tx, id: Int) {
  tx.must_change("delete from {access.own_demos(presenter)} where id = {id}")
}

// ## Resetting

fn reset_demo(presenter: Presenter, edit tx: Tx, id: Int) -> DemoView {
  demo = find(presenter, edit tx, id)
  names = chosen_stories(presenter, edit tx, id).map(chosen => copy chosen.name)
  refill(presenter, edit tx, demo, names, today())
  show_demo(presenter, edit tx, id)
}

data Choice is Row {
  position: Int,
  name: Text,
  status: Status,
  revision: Int?,
  // When it came in, the demo had an old copy of a record that it needs.
  has_old_copy: Bool = false,
  needed: List<RecordKey> = [],  // If it's included, the records that it needed then.
}

table status_of(revision: Int?, outcome: Outcome) -> Status {
  none | _          => :deleted
  _    | :included  => :included
  _    | :key_taken => :key_taken
  _    | :too_large => :too_large
}

// What's saved about each story that was tried, which with the demo's day is all that it tells a
// curator. A deleted story has no revision.
fn choices_after(
  names: [StoryName],
  revisions: [Int?],
  slices: [Dataset],
  outcomes: [Outcome],
  old_copies: [RecordKey],
) -> List<Choice> {
  proved require names.size == revisions.size == slices.size == outcomes.size

  claim result.size == names.size
  claim every at, choice in result {
    choice.position == at
      and choice.name == names[at]
      and choice.revision == revisions[at]
      and (choice.status == :deleted) == (revisions[at] is none)
      and (choice.status == :included) == (revisions[at] is not none and outcomes[at] == :included)
      and (choice.status == :key_taken)
        == (revisions[at] is not none and outcomes[at] == :key_taken)
      and choice.has_old_copy == any key, _ in slices[at].records { old_copies.has(key) }
  }

  claim every at, choice in result {
    if choice.status == :included { choice.needed == slices[at].records.keys() }
  }

  List.filled_by(names.size, at => Choice {
    position: at,
    name: names[at],
    status: status_of(revisions[at], outcomes[at]),
    revision: revisions[at],
    has_old_copy: old_copies.any(key => slices[at].records.has(key)),
    needed: if outcomes[at] == :included { slices[at].records.keys() } else { [] },
  })
}

// Replaces the demo's contents with its pinned records, all that they require, and fresh copies of
// the stories that fit, with every date moved to `day`.
fn refill(presenter: Presenter, edit tx: Tx, demo: Demo, names: [StoryName], day: Date) {
  // What's saved is the plan for this demo's limit and day, just as it was made.
  claim if succeeds { replace_records returned _ }
  claim before replace_records(_, _, saved, saved_kept) {
    any plan.reset(before, _, _, _, limit, planned_day) returned made {
      before.day == demo.day
        and limit == demo.size_limit
        and planned_day == day
        and identical(saved, made.tenant)
        and saved_kept == made.kept
    }
  }

  // The master can't change between one read of it and the next.
  claim before stories.find_contents(_, _) { access.hold_master returned _ }
  claim before master.find_revisions(_, _) { access.hold_master returned _ }

  records = access.own_records(presenter, demo.id.value)
  current = Dataset.of(demo.day, tx.all<Record>("select * from {records}"))
    else panic("a foreign key keeps each parent")
  pinned = tx.all<RecordKey>("select key from {records} where is_pinned")
  own = tx.all<RecordKey>("select key from {records} where revision is null")

  access.hold_master(presenter, edit tx)
  sources = names.map(name => stories.find_contents(edit tx, name))
  revisions = sources.map(source => source?.revision)

  // A deleted story needs no records, so it makes no difference to the plan.
  var slices = List<Dataset>()
  for source in take sources {
    slices.push(
      if take source is some(contents) { take contents.slice } else { Dataset.empty(day) }
    )
  }

  Plan { tenant, kept, outcomes } = plan.reset(
    current, pinned, own, slices, demo.size_limit, day,
  ) catch e {
    match e {
      dataset.NoSuchRecord(_) => panic("a pinned record is in its demo")
      record.OutsideCalendar(_) => fail near_end_of_calendar()
    }
  }

  old_copies = replace_records(edit tx, records, tenant, kept)
  choices = choices_after(names, revisions, slices, outcomes, old_copies)
  stored_choices = access.own_choices(presenter, demo.id.value)
  tx.execute("delete from {stored_choices}")
  _ = tx.insert_all(stored_choices, choices)
  tx.must_change(
    "update {access.own_demos(presenter)} set day = {day}, has_all_needs = true where id = {demo.id}"
  )
}

data Copied is Row { record: Record, revision: Int? }

// Saves the tenant's records, and returns the keys of the old copies among those that are kept.
fn replace_records(
  edit tx: Tx,
  records: sql.Writable<DemoRecords>,
  tenant: Dataset,
  kept: [RecordKey],
) -> List<RecordKey> {
  // One row is sent for each of the tenant's records, with its original's revision.
  claim if succeeds { Tx.insert_all returned _ }
  claim before Tx.insert_all<DemoRecords, sql.OneOwner, Copied>(_, _, sent, _) {
    sent.map(each => each.record) == tenant.records.values()
      and last master.find_revisions(_, _) returned found
      and every each in sent { each.revision == found.get(each.record.key) }
  }

  // The kept rows stay in place, with their pins and revisions. Only their dates can differ.
  tx.execute("delete from {records} where key not in (select unnest({kept}::text[]))")
  kept_copies = tx.all<Revision>("select key, revision from {records} where revision is not null")

  latest = master.find_revisions(edit tx, tenant.records.keys())
  copies = tenant.records.map((key, each) => Copied { record: each, revision: latest.get(key) })
  _ = tx.insert_all(records, copies, """
    (key) do update set
      opened_on = excluded.opened_on, due_on = excluded.due_on, closed_on = excluded.closed_on
    """)

  old_among(kept_copies, latest)
}

// A copy is old if its original has another revision now, or is gone.
fn old_among(copies: [Revision], latest: Map<RecordKey, Int>) -> List<RecordKey> {
  claim every key: RecordKey {
    result.has(key) == any each in copies {
      each.key == key and not (latest.has(key) and latest[key] == each.revision)
    }
  }

  copies.filter(each => latest.get(each.key) != each.revision).map(each => copy each.key)
}
