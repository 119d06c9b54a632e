// The whole service, against src/model.tests. Two presenters have three demos between them, of
// three stories that branch and overlap.
import format { Flat }
import json { Json }
import sql { Sql }
import server/scenarios { TestClient, move_clock }
import server/test_db
import ../main { with_server }
import ../model
import ../record { Record, RecordKey }
import ../samples { sample }
import ./calls { add_account, create_demo, preview, refused_restore, reset, restore }
import ./clock { from_today }
import ./drawn_steps {
  CuratorStep, Pick, PresenterStep, all_keys, all_stories, as_of, curate, near_master_day,
  patch_between, picked, present, save_story,
}
import ./replies { listed, statuses_in }
import ./setup { set_up_master }
import ./stored { everything_in_demos }

with main

// ## Comparing the two

data SavedRecord is Json { demo_id: Int, record: Flat<Record>, is_pinned: Bool, origin: Text }
data ShownRecord is Json { record: Flat<Record>, is_pinned: Bool, is_overdue: Bool }
data ShownRecords is Json { items: List<ShownRecord> }

// The query returns each row as JSON.
fn saved<T: Json + Owned>(query: Sql) -> List<T> {
  test_db.rows(query).map(row => json.decode<T>(row[0] else panic("a row isn't null")))
}

// Compares every field of every record in the database.
fn expect_saved(expected: model.Model) {
  expect saved<Record>("select to_json(each) from master_record each order by key")
    == expected.master.records.values().sorted_by(each => copy each.key)

  rows = expected.demos.sorted_by(demo => demo.id).flat_map(demo => {
    demo.in_order().map(held => SavedRecord {
      demo_id: demo.id,
      record: Flat(as_of(demo.day, held.record)),
      is_pinned: held.is_pinned,
      origin: held.origin.name,
    })
  })

  expect saved<SavedRecord>("""
    select to_jsonb(held) || jsonb_build_object('origin', case
      when held.revision is null then 'added'
      when held.revision = original.revision then 'fresh_copy'
      else 'old_copy' end)
    from demo_record held left join master_record original using (key)
    order by demo_id, key
    """)
    == rows
}

// Compares all that the demo's presenter is shown.
fn expect_shown(presenter: TestClient, demo: model.Demo) {
  reply = presenter.get("/demos/{demo.id}")
  expect reply.text_at("name") == demo.name and reply.int_at("size_limit") == demo.limit
  expect reply.int_at("size") == demo.records.size and reply.text_at("day") == "{demo.day}"
  expect listed(reply, "stories", "name") == demo.stories.map(story => copy story.name).join(" ")
  expect statuses_in(reply) == demo.stories.map(story => copy story.status).join(" ")
  expect listed(reply, "stories", "is_stale")
    == demo.stories.map(story => "{story.is_listed}").join(" ")

  expect json.decode<ShownRecords>(presenter.get("/demos/{demo.id}/records").body).items
    == demo.in_order().map(held => ShownRecord {
      record: Flat(as_of(from_today(0), held.record)),
      is_pinned: held.is_pinned,
      is_overdue: held.is_overdue(near_master_day(0)),
    })
}

// Compares the whole stale list, so that it can't show anything more of a demo.
fn expect_stale(curator: TestClient, expected: model.Model) {
  var items = List<Text>()
  for demo in expected.demos.sorted_by(demo => demo.id) {
    if demo.changed_stories().is_empty() { continue }
    is_bos = demo.id == expected.demos[2].id
    items.push(
      json.object()
        .int("id", demo.id)
        .text("name", demo.name)
        .int("presenter_id", if is_bos { 4 } else { 3 })
        .text("presenter", if is_bos { "bo" } else { "ann" })
        .put("day", demo.day)
        .put("changed_stories", demo.changed_stories())
        .finish()
    )
  }

  expect curator.get("/stale-demos").body == "\{\"items\":[{items.join(",")}]}"
}

// ## A run

type DemoIndex = Int where 0 <= it < 3
type DemoLimit = Int where 3 <= it <= 10

// The server's callers, and what the model has made of their steps so far.
data Run {
  curator: TestClient,
  presenters: List<TestClient>,  // For each demo.
  expected: model.Model,
}

// The demo has all the stories that there are, beginning with the picked one.
fn make_demo(presenter: TestClient, master: model.Master, first: Pick, limit: Int) -> model.Demo {
  all = master.stories.keys()
  names = all[first % all.size..] + all[..first % all.size]
  id = create_demo(presenter, names.map(name => name[..]), limit).int_at("id")
  stories = names.map(name => model.Chosen { name })
  var demo = model.Demo { id, limit, day: from_today(0), stories }
  demo.reset(master, from_today(0))
  demo
}

// Saves the sample records and the three stories, and makes a demo with each of the limits.
fn start_run(limits: [DemoLimit]) -> Run {
  (cy, ann, bo) = (set_up_master(), add_account("ann", :presenter), add_account("bo", :presenter))
  var run = Run { curator: cy, presenters: [ann, ann, bo], expected: model.Model {} }
  edit master = run.expected.master
  _ = master.save(samples.master_records())
  save_story(cy, edit master, "first", ["case-1", "order-2"])
  save_story(cy, edit master, "second", ["invoice-2"])
  save_story(cy, edit master, "third", ["case-2", "invoice-1"])
  for at, limit in limits {
    run.expected.demos.push(make_demo(run.presenters[at], master, at, limit))
  }

  run
}

fn Run.present(edit self, at: DemoIndex, steps: [PresenterStep]) {
  for step in steps { present(@presenters[at], edit @expected.demos[at], step) }
}

fn Run.curate_and_wait(edit self, step: CuratorStep, hours: u8) {
  before = @expected.master
  curate(@curator, edit @expected.master, step)
  @expected.notice_changes(before)
  move_clock(1h * Int(hours))
}

fn Run.reset(edit self, at: DemoIndex) {
  edit demo = @expected.demos[at]
  expect reset(@presenters[at], "/demos/{demo.id}").status() == 200
  demo.reset(@expected.master, from_today(0))
}

// Compares the saved records, the stale list, and what's shown of these demos.
fn Run.expect_agreement(self, shown: [DemoIndex]) {
  expect_saved(@expected)
  expect_stale(@curator, @expected)
  for at in shown { expect_shown(@presenters[at], @expected.demos[at]) }
}

// ## Edits and resets

type Ending = carry_on | reset | reset_all | remake(Pick, DemoLimit)

data Round {
  demo: DemoIndex,
  by_presenter: [PresenterStep; 2],
  by_curator: CuratorStep,
  hours: u8,
  ending: Ending,
}

fn Run.remake(edit self, at: DemoIndex, first: Pick, limit: Int) {
  if @expected.master.stories.is_empty() { return }
  expect @presenters[at].delete("/demos/{@expected.demos[at].id}").status() == 204
  @expected.demos[at] = make_demo(@presenters[at], @expected.master, first, limit)
}

test "the whole service agrees with a model" (limits: [DemoLimit; 3], rounds: [Round; 12]) {
  set_time_limit(2m)
  with_server(() => {
    var run = start_run(limits)
    for round in rounds {
      run.present(round.demo, round.by_presenter)
      run.curate_and_wait(round.by_curator, round.hours)
      run.expect_agreement(shown: [])

      match round.ending {
        :carry_on => {}
        :reset => run.reset(round.demo)
        :reset_all => for at in 0..3 { run.reset(at) }
        :remake(first, limit) => run.remake(round.demo, first, limit)
      }

      run.expect_agreement(shown: [0, 1, 2])
    }
  })
}

// ## Changes
// From here on only the first demo is used, so that one step builds on another.

type NewList = unsent | one(Pick) | two(Pick, Pick) | all(Pick)

data ChangeRound {
  by_presenter: [PresenterStep; 2],
  by_curator: CuratorStep,
  hours: u8,
  stories: NewList,
  size_limit: DemoLimit?,
  is_renamed: Bool,
  reset: Pick,  // One round in six ends with a reset.
}

fn ChangeRound.patch(self) -> model.Patch {
  stories: List<Text>? = match @stories {
    :unsent => none
    :one(only) => [picked(all_stories, only)]
    :two(first, second) => Set.of([picked(all_stories, first), picked(all_stories, second)]).keys()
    :all(first) => all_stories[first % 3..] + all_stories[..first % 3]
  }

  model.Patch {
    name: if @is_renamed { "In {@hours} hours" } else { none },
    size_limit: @size_limit,
    stories,
  }
}

// Previews the change, and then makes it.
fn Run.change(edit self, patch: model.Patch) {
  presenter = @presenters[0]
  edit demo = @expected.demos[0]
  (path, body, untouched) = ("/demos/{demo.id}", json.encode(patch), everything_in_demos())
  previewed = preview(presenter, path, body)
  expect everything_in_demos() == untouched

  before = Set.of(demo.records.keys())
  changed = presenter.patch(path, body)
  expect changed.status() == demo.change(@expected.master, patch)
  expect previewed.status() == changed.status() and previewed.body == changed.body
  if changed.status() != 200 {
    expect everything_in_demos() == untouched
    return
  }

  after = Set.of(demo.records.keys())
  expect changed.json_at("added") == json.encode(after.difference(before).keys().sorted())
  expect changed.json_at("removed") == json.encode(before.difference(after).keys().sorted())
  expect changed.body.starts_with(presenter.get(path).body.trim_suffix("}"))
}

test "changes and their previews agree with the model" (
  limits: [DemoLimit; 3],
  rounds: [ChangeRound; 16],
) {
  set_time_limit(2m)
  with_server(() => {
    var run = start_run(limits)
    for round in rounds {
      run.present(0, round.by_presenter)
      run.curate_and_wait(round.by_curator, round.hours)
      run.change(round.patch())
      run.expect_agreement(shown: [0])

      if round.reset % 6 == 4 {
        run.reset(0)
        run.expect_agreement(shown: [0])
      }
    }
  })
}

// ## Restores

data RestoreRound {
  before: ChangeRound,  // Its change is only made if `is_changed`.
  is_changed: Bool,
  moved: (Pick, Pick),  // A record that the presenter moves, and where to.
  deleted: [Pick; 2],
  // The limit is lowered to the demo's size, unless that leaves room for no story.
  is_filled: Bool,
  restored: [Pick; 4],
}

fn Run.delete_unrequired(edit self, pick: Pick) {
  edit demo = @expected.demos[0]
  keys = demo.records.keys().filter(key => demo.records.all((_, held) => held.record.parent != key))
  if keys.is_empty() { return }
  key = picked(keys, pick)
  expect @presenters[0].delete("/demos/{demo.id}/records/{key}").status() == demo.delete(key)
}

// It's usually one that has been edited, added or deleted, or whose original has changed.
fn key_to_restore(demo: model.Demo, master: model.Master, pick: Pick) -> RecordKey {
  differing = all_keys.filter(key => match demo.records.get(key) {
    some(held) => held.origin != :fresh_copy or master.records.get(key) != held.record
    none => demo.stories.any(story => story.copied.has(key))
  })

  picked(differing + [picked(all_keys, pick)], pick)
}

fn Run.restore(edit self, key: RecordKey) {
  edit demo = @expected.demos[0]
  (presenter, path) = (@presenters[0], "/demos/{demo.id}")
  if demo.restore(@expected.master, key) is some(refused) {
    expect refused_restore(presenter, path, key) == refused
  } else {
    reply = restore(presenter, path, key)
    expect reply.status() == 200 and reply.body == presenter.get("{path}/records/{key}").body
  }
}

test "restores agree with the model, and so do the changes and resets that follow them" (
  limits: [DemoLimit; 3],
  rounds: [RestoreRound; 12],
) {
  set_time_limit(2m)
  with_server(() => {
    var run = start_run(limits)
    for round in rounds {
      run.curate_and_wait(round.before.by_curator, round.before.hours)
      if round.is_changed { run.change(round.before.patch()) }

      run.present(0, round.before.by_presenter)
      run.present(0, [:edit_record(round.moved.0, :move_to(round.moved.1))])
      for pick in round.deleted { run.delete_unrequired(pick) }
      size = run.expected.demos[0].records.size
      if round.is_filled and size >= 3 {
        run.change(model.Patch { name: none, size_limit: size, stories: none })
      }

      for pick in round.restored {
        run.restore(key_to_restore(run.expected.demos[0], run.expected.master, pick))
      }

      run.expect_agreement(shown: [0])

      if round.before.reset % 3 == 2 {
        run.reset(0)
        run.expect_agreement(shown: [0])
      }
    }
  })
}

// What a presenter has made of one of the master's keys.
type Fate = copy_in_place | copy_elsewhere | deleted | own_in_place | own_elsewhere

fn move_record(presenter: TestClient, edit demo: model.Demo, key: RecordKey, parent: RecordKey?) {
  after = Record { ..demo.records[key].record, parent }
  patch = patch_between(demo.records[key].record, after)
  expect presenter.patch("/demos/{demo.id}/records/{key}", patch).status() == demo.replace(after)
}

// The copy starts under another parent than the master's, with nothing under it.
fn meet_fate(presenter: TestClient, edit demo: model.Demo, key: RecordKey, fate: Fate) {
  (path, own) = ("/demos/{demo.id}/records", Record { ..demo.records[key].record, title: "Mine" })
  if fate is :deleted | :own_in_place | :own_elsewhere {
    expect presenter.delete("{path}/{key}").status() == demo.delete(key)
  }

  if fate is :own_in_place | :own_elsewhere {
    expect presenter.post(path, json.encode(as_of(from_today(0), own))).status() == demo.add(own)
  }

  if fate is :copy_in_place | :own_in_place {
    move_record(presenter, edit demo, key, sample(key).parent)
  }
}

test "restores agree with the model, whatever has become of each record in a chain" {
  with_server(() => {
    var run = start_run([10])
    ann = run.presenters[0]
    edit demo = run.expected.demos[0]
    move_record(ann, edit demo, "case-1", "customer-bolt")
    move_record(ann, edit demo, "invoice-1", "order-2")
    move_record(ann, edit demo, "order-1", "customer-bolt")

    keys: List<RecordKey> = ["order-1", "invoice-1", "case-1"]
    for key in keys { meet_fate(ann, edit demo, key, each(Fate.all)) }

    // Children come first, and again once their parents have had their turn.
    for key in keys.reversed() + keys { run.restore(key) }
    expect_saved(run.expected)
  })
}
