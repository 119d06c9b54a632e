// The whole service, against src/model.tests. Two presenters have three demos between them, of
// three stories that branch and overlap.
import format { Flat }
import json { Json }
import sql { Sql }
import server/scenarios { TestClient, move_clock }
import server/test_db
import ../main { with_server }
import ../model
import ../record { Record, RecordKey }
import ../samples { sample }
import ./calls { add_account, create_demo, preview, refused_restore, reset, restore }
import ./clock { from_today }
import ./drawn_steps {
  CuratorStep, Pick, PresenterStep, all_keys, all_stories, as_of, curate, near_master_day,
  patch_between, picked, present, save_story,
}
import ./replies { listed, statuses_in }
import ./setup { set_up_master }
import ./stored { everything_in_demos }

with main

type DemoLimit = Int where 3 <= it <= 10

// The demo has all the stories that there are, beginning with the picked one.
fn make_demo(presenter: TestClient, master: model.Master, first: Pick, limit: Int) -> model.Demo {
  all = master.stories.keys()
  names = all[first % all.size..] + all[..first % all.size]
  id = create_demo(presenter, names.map(name => name[..]), limit).int_at("id")
  stories = names.map(name => model.Chosen { name })
  var demo = model.Demo { id, limit, day: from_today(0), stories }
  demo.reset(master, from_today(0))
  demo
}

data SavedRecord is Json { demo_id: Int, record: Flat<Record>, is_pinned: Bool, origin: Text }
data ShownRecord is Json { record: Flat<Record>, is_pinned: Bool, is_overdue: Bool }
data ShownRecords is Json { items: List<ShownRecord> }

// The query returns each row as JSON.
fn saved<T: Json + Owned>(query: Sql) -> List<T> {
  test_db.rows(query).map(row => json.decode<T>(row[0] else panic("a row isn't null")))
}

// Compares every field of every record in the database.
fn expect_saved(expected: model.Model) {
  expect saved<Record>("select to_json(each) from master_record each order by key")
    == expected.master.records.values().sorted_by(each => copy each.key)

  rows = expected.demos.sorted_by(demo => demo.id).flat_map(demo => {
    demo.in_order().map(held => SavedRecord {
      demo_id: demo.id,
      record: Flat(as_of(demo.day, held.record)),
      is_pinned: held.is_pinned,
      origin: held.origin.name,
    })
  })

  expect saved<SavedRecord>("""
    select to_jsonb(held) || jsonb_build_object('origin', case
      when held.revision is null then 'added'
      when held.revision = original.revision then 'fresh_copy'
      else 'old_copy' end)
    from demo_record held left join master_record original using (key)
    order by demo_id, key
    """)
    == rows
}

// Compares all that the demo's presenter is shown.
fn expect_shown(presenter: TestClient, demo: model.Demo) {
  reply = presenter.get("/demos/{demo.id}")
  expect reply.text_at("name") == demo.name and reply.int_at("size_limit") == demo.limit
  expect reply.int_at("size") == demo.records.size and reply.text_at("day") == "{demo.day}"
  expect listed(reply, "stories", "name") == demo.stories.map(story => copy story.name).join(" ")
  expect statuses_in(reply) == demo.stories.map(story => copy story.status).join(" ")
  expect listed(reply, "stories", "is_stale")
    == demo.stories.map(story => "{story.is_listed}").join(" ")

  expect json.decode<ShownRecords>(presenter.get("/demos/{demo.id}/records").body).items
    == demo.in_order().map(held => ShownRecord {
      record: Flat(as_of(from_today(0), held.record)),
      is_pinned: held.is_pinned,
      is_overdue: held.is_overdue(near_master_day(0)),
    })
}

// Compares the whole stale list, so that it can't show anything more of a demo.
fn expect_stale(curator: TestClient, expected: model.Model) {
  var items = List<Text>()
  for demo in expected.demos.sorted_by(demo => demo.id) {
    if demo.changed_stories().is_empty() { continue }
    is_bos = demo.id == expected.demos[2].id
    items.push(
      json.object()
        .int("id", demo.id)
        .text("name", demo.name)
        .int("presenter_id", if is_bos { 4 } else { 3 })
        .text("presenter", if is_bos { "bo" } else { "ann" })
        .put("day", demo.day)
        .put("changed_stories", demo.changed_stories())
        .finish()
    )
  }

  expect curator.get("/stale-demos").body == "\{\"items\":[{items.join(",")}]}"
}

// Saves the three stories, and makes a demo for each of the presenters.
fn start_model(cy: TestClient, presenters: [TestClient], limits: [DemoLimit]) -> model.Model {
  var expected = model.Model {}
  _ = expected.master.save(samples.master_records())
  save_story(cy, edit expected.master, "first", ["case-1", "order-2"])
  save_story(cy, edit expected.master, "second", ["invoice-2"])
  save_story(cy, edit expected.master, "third", ["case-2", "invoice-1"])
  for at, limit in limits {
    expected.demos.push(make_demo(presenters[at], expected.master, at, limit))
  }

  expected
}

type DemoIndex = Int where 0 <= it < 3

type Ending = carry_on | reset | reset_all | remake(Pick, DemoLimit)

data Round {
  demo: DemoIndex,
  by_presenter: [PresenterStep; 2],
  by_curator: CuratorStep,
  hours: u8,
  ending: Ending,
}

test "the whole service agrees with a model" (limits: [DemoLimit; 3], rounds: [Round; 12]) {
  set_time_limit(2m)
  with_server(() => {
    (cy, ann, bo) = (set_up_master(), add_account("ann", :presenter), add_account("bo", :presenter))
    presenters = [ann, ann, bo]
    var expected = start_model(cy, presenters, limits)
    for round in rounds {
      presenter = presenters[round.demo]
      for step in round.by_presenter { present(presenter, edit expected.demos[round.demo], step) }
      before = expected.master
      curate(cy, edit expected.master, round.by_curator)
      expected.notice_changes(before)
      move_clock(1h * Int(round.hours))
      expect_saved(expected)
      expect_stale(cy, expected)

      for at in 0..3 {
        if round.ending == :reset_all or (round.ending == :reset and at == round.demo) {
          expect reset(presenters[at], "/demos/{expected.demos[at].id}").status() == 200
          expected.demos[at].reset(expected.master, from_today(0))
        }
      }

      if round.ending is :remake(first, limit) and not expected.master.stories.is_empty() {
        expect presenter.delete("/demos/{expected.demos[round.demo].id}").status() == 204
        expected.demos[round.demo] = make_demo(presenter, expected.master, first, limit)
      }

      expect_saved(expected)
      expect_stale(cy, expected)
      for at, demo in expected.demos { expect_shown(presenters[at], demo) }
    }
  })
}

type NewList = unsent | one(Pick) | two(Pick, Pick) | all(Pick)

data ChangeRound {
  by_presenter: [PresenterStep; 2],
  by_curator: CuratorStep,
  hours: u8,
  stories: NewList,
  size_limit: DemoLimit?,
  is_renamed: Bool,
  reset: Pick,  // One round in six ends with a reset.
}

fn ChangeRound.patch(self) -> model.Patch {
  stories: List<Text>? = match @stories {
    :unsent => none
    :one(only) => [picked(all_stories, only)]
    :two(first, second) => Set.of([picked(all_stories, first), picked(all_stories, second)]).keys()
    :all(first) => all_stories[first % 3..] + all_stories[..first % 3]
  }

  model.Patch {
    name: if @is_renamed { "In {@hours} hours" } else { none },
    size_limit: @size_limit,
    stories,
  }
}

// Previews the change, and then makes it.
fn change_demo(
  presenter: TestClient,
  edit demo: model.Demo,
  master: model.Master,
  patch: model.Patch,
) {
  (path, body, untouched) = ("/demos/{demo.id}", json.encode(patch), everything_in_demos())
  previewed = preview(presenter, path, body)
  expect everything_in_demos() == untouched

  before = Set.of(demo.records.keys())
  changed = presenter.patch(path, body)
  expect changed.status() == demo.change(master, patch)
  expect previewed.status() == changed.status() and previewed.body == changed.body
  if changed.status() != 200 {
    expect everything_in_demos() == untouched
    return
  }

  after = Set.of(demo.records.keys())
  expect changed.json_at("added") == json.encode(after.difference(before).keys().sorted())
  expect changed.json_at("removed") == json.encode(before.difference(after).keys().sorted())
  expect changed.body.starts_with(presenter.get(path).body.trim_suffix("}"))
}

// Only the first demo is changed, so that one change builds on another.
test "changes and their previews agree with the model" (
  limits: [DemoLimit; 3],
  rounds: [ChangeRound; 16],
) {
  set_time_limit(2m)
  with_server(() => {
    (cy, ann, bo) = (set_up_master(), add_account("ann", :presenter), add_account("bo", :presenter))
    var expected = start_model(cy, [ann, ann, bo], limits)
    for round in rounds {
      for step in round.by_presenter { present(ann, edit expected.demos[0], step) }
      before = expected.master
      curate(cy, edit expected.master, round.by_curator)
      expected.notice_changes(before)
      move_clock(1h * Int(round.hours))

      change_demo(ann, edit expected.demos[0], expected.master, round.patch())
      expect_saved(expected)
      expect_stale(cy, expected)
      expect_shown(ann, expected.demos[0])

      if round.reset % 6 == 4 {
        expect reset(ann, "/demos/{expected.demos[0].id}").status() == 200
        expected.demos[0].reset(expected.master, from_today(0))
        expect_shown(ann, expected.demos[0])
      }
    }
  })
}

data RestoreRound {
  before: ChangeRound,  // Its change is only made if `is_changed`.
  is_changed: Bool,
  moved: (Pick, Pick),  // A record that the presenter moves, and where to.
  deleted: [Pick; 2],
  // The limit is lowered to the demo's size, unless that leaves room for no story.
  is_filled: Bool,
  restored: [Pick; 4],
}

fn delete_unrequired(presenter: TestClient, edit demo: model.Demo, pick: Pick) {
  keys = demo.records.keys().filter(key => demo.records.all((_, held) => held.record.parent != key))
  if keys.is_empty() { return }
  key = picked(keys, pick)
  expect presenter.delete("/demos/{demo.id}/records/{key}").status() == demo.delete(key)
}

// It's usually one that has been edited, added or deleted, or whose original has changed.
fn key_to_restore(demo: model.Demo, master: model.Master, pick: Pick) -> RecordKey {
  differing = all_keys.filter(key => match demo.records.get(key) {
    some(held) => held.origin != :fresh_copy or master.records.get(key) != held.record
    none => demo.stories.any(story => story.copied.has(key))
  })

  picked(differing + [picked(all_keys, pick)], pick)
}

fn restore_record(
  presenter: TestClient,
  edit demo: model.Demo,
  master: model.Master,
  key: RecordKey,
) {
  path = "/demos/{demo.id}"
  if demo.restore(master, key) is some(refused) {
    expect refused_restore(presenter, path, key) == refused
  } else {
    reply = restore(presenter, path, key)
    expect reply.status() == 200 and reply.body == presenter.get("{path}/records/{key}").body
  }
}

test "restores agree with the model, and so do the changes and resets that follow them" (
  limits: [DemoLimit; 3],
  rounds: [RestoreRound; 12],
) {
  set_time_limit(2m)
  with_server(() => {
    (cy, ann, bo) = (set_up_master(), add_account("ann", :presenter), add_account("bo", :presenter))
    var expected = start_model(cy, [ann, ann, bo], limits)
    for round in rounds {
      master_before = expected.master
      curate(cy, edit expected.master, round.before.by_curator)
      expected.notice_changes(master_before)
      move_clock(1h * Int(round.before.hours))

      edit demo = expected.demos[0]
      if round.is_changed {
        change_demo(ann, edit demo, expected.master, round.before.patch())
      }

      for step in round.before.by_presenter { present(ann, edit demo, step) }
      present(ann, edit demo, :edit_record(round.moved.0, :move_to(round.moved.1)))
      for pick in round.deleted { delete_unrequired(ann, edit demo, pick) }
      if round.is_filled and demo.records.size >= 3 {
        lowered = model.Patch { name: none, size_limit: demo.records.size, stories: none }
        change_demo(ann, edit demo, expected.master, lowered)
      }

      for pick in round.restored {
        key = key_to_restore(demo, expected.master, pick)
        restore_record(ann, edit demo, expected.master, key)
      }

      expect_saved(expected)
      expect_stale(cy, expected)
      expect_shown(ann, expected.demos[0])

      if round.before.reset % 3 == 2 {
        expect reset(ann, "/demos/{expected.demos[0].id}").status() == 200
        expected.demos[0].reset(expected.master, from_today(0))
        expect_shown(ann, expected.demos[0])
      }
    }
  })
}

// What a presenter has made of one of the master's keys.
type Fate = copy_in_place | copy_elsewhere | deleted | own_in_place | own_elsewhere

fn move_record(presenter: TestClient, edit demo: model.Demo, key: RecordKey, parent: RecordKey?) {
  after = Record { ..demo.records[key].record, parent }
  patch = patch_between(demo.records[key].record, after)
  expect presenter.patch("/demos/{demo.id}/records/{key}", patch).status() == demo.replace(after)
}

// The copy starts under another parent than the master's, with nothing under it.
fn meet_fate(presenter: TestClient, edit demo: model.Demo, key: RecordKey, fate: Fate) {
  (path, own) = ("/demos/{demo.id}/records", Record { ..demo.records[key].record, title: "Mine" })
  if fate is :deleted | :own_in_place | :own_elsewhere {
    expect presenter.delete("{path}/{key}").status() == demo.delete(key)
  }

  if fate is :own_in_place | :own_elsewhere {
    expect presenter.post(path, json.encode(as_of(from_today(0), own))).status() == demo.add(own)
  }

  if fate is :copy_in_place | :own_in_place {
    move_record(presenter, edit demo, key, sample(key).parent)
  }
}

test "restores agree with the model, whatever has become of each record in a chain" {
  with_server(() => {
    (cy, ann) = (set_up_master(), add_account("ann", :presenter))
    var expected = start_model(cy, [ann], [10])
    edit demo = expected.demos[0]
    move_record(ann, edit demo, "case-1", "customer-bolt")
    move_record(ann, edit demo, "invoice-1", "order-2")
    move_record(ann, edit demo, "order-1", "customer-bolt")

    keys: List<RecordKey> = ["order-1", "invoice-1", "case-1"]
    for key in keys { meet_fate(ann, edit demo, key, each(Fate.all)) }

    // Children come first, and again once their parents have had their turn.
    for key in keys.reversed() + keys { restore_record(ann, edit demo, expected.master, key) }
    expect_saved(expected)
  })
}
