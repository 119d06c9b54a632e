// What a curator or a presenter does in a drawn run. Each step is taken on both the server and the
// model, which have to give it the same status.
import json
import time { Date, days_between }
import server/scenarios { TestClient }
import ../model
import ../record { Record, RecordKey }
import ../samples { Offset }
import ./calls { pin, put_story, save, unpin }
import ./clock { from_today }

pub const all_keys: List<RecordKey> = [
  "case-1", "invoice-1", "order-1", "customer-acme", "invoice-2", "order-2", "case-2",
  "customer-bolt", "case-3", "invoice-3", "order-3",
]

pub const all_stories: List<Text> = ["first", "second", "third"]

// It picks one of whatever there is at the time.
pub type Pick = Int where 0 <= it < 24

pub fn picked<T: Copy>(items: [T], pick: Pick) -> T { copy items[pick % items.size] }

pub type Edit =
  | move_to(Pick)
  | move_and_retitle(Pick)
  | text(Bool, Bool)
  | cents(Offset?)
  | dates(Offset, Offset?, Offset?)

pub type CuratorStep =
  | save(Pick, Edit)
  | save_two(Pick, Edit, Pick, Edit)
  | delete(Pick)
  | save_story(Pick, Pick, Pick)
  | delete_story(Pick)
  | save_samples

pub type PresenterStep =
  | edit_record(Pick, Edit)
  | edit_and_pin(Pick, Edit)
  | add(Pick, Pick, Edit)
  | delete(Pick)
  | pin(Pick)
  | unpin(Pick)

fn plus_days(date: Date, days: Int) -> Date { date.plus_days(days) else panic("in the calendar") }
pub fn near_master_day(days: Int) -> Date { plus_days(samples.date(samples.master_day), days) }

// Moves one of the model's records from the master's day to `to`.
pub fn as_of(to: Date, each: Record) -> Record {
  days = days_between(near_master_day(0), to)
  Record {
    ..each,
    opened_on: plus_days(each.opened_on, days),
    due_on: each.due_on.map(date => plus_days(date, days)),
    closed_on: each.closed_on.map(date => plus_days(date, days)),
  }
}

// Picks a parent of the right kind. That's one of those present, or else the first that isn't.
fn parent_for(key: RecordKey, present: [RecordKey], pick: Pick) -> RecordKey? {
  if key.starts_with("customer") { return none }
  kind = if key.starts_with("order") {
    "customer"
  } else if key.starts_with("invoice") {
    "order"
  } else {
    ""
  }

  suitable = all_keys.filter(each => each.starts_with(kind) and not each.starts_with("case"))
  missing = suitable.filter(each => not present.has(each))
  picked(suitable.filter(each => present.has(each)) + missing.first_items(1), pick)
}

fn edited(before: Record, change: Edit, present: [RecordKey]) -> Record {
  // A new field doesn't compile until it's named here. Give it an Edit then.
  Record { key, parent: _, title: _, notes: _, cents: _, opened_on: _, due_on: _, closed_on: _ } =
    before
  match change {
    :move_to(pick) => Record { ..before, parent: parent_for(key, present, pick) }
    :move_and_retitle(pick) => Record {
      ..before,
      parent: parent_for(key, present, pick),
      title: "Moved",
    }
    :text(is_retitled, has_notes) => Record {
      ..before,
      title: if is_retitled { "Retitled" } else { "About {key}" },
      notes: if has_notes { "It's \"{key}\", née \\" } else { "" },
    }
    :cents(cents) => Record { ..before, cents }
    :dates(opened, due, closed) => Record {
      ..before,
      opened_on: near_master_day(opened),
      due_on: due.map(days => near_master_day(days)),
      closed_on: closed.map(days => near_master_day(days)),
    }
  }
}

fn new_record(key: RecordKey, present: [RecordKey], parent: Pick) -> Record {
  Record {
    key,
    parent: parent_for(key, present, parent),
    title: "New",
    opened_on: near_master_day(0),
  }
}

fn edited_original(master: model.Master, pick: Pick, change: Edit) -> Record {
  (key, present) = (picked(all_keys, pick), master.records.keys())
  edited(copy master.records.get(key) else new_record(key, present, pick), change, present)
}

fn save_originals(cy: TestClient, edit master: model.Master, batch: [Record]) {
  expect save(cy, batch).status() == master.save(batch)
}

pub fn save_story(cy: TestClient, edit master: model.Master, name: Str, keys: [RecordKey]) {
  expect put_story(cy, name, keys.map(key => key[..])).status() == master.save_story(name, keys)
}

pub fn curate(cy: TestClient, edit master: model.Master, step: CuratorStep) {
  match step {
    :save(pick, change) => save_originals(cy, edit master, [edited_original(master, pick, change)])
    :save_two(a, a_change, b, b_change) => {
      batch = [edited_original(master, a, a_change), edited_original(master, b, b_change)]
      save_originals(cy, edit master, batch)
    }
    :delete(pick) => {
      key = picked(all_keys, pick)
      expect cy.delete("/master/records/{key}").status() == master.delete(key)
    }
    :save_story(story, a, b) => {
      keys = Set.of([picked(all_keys, a), picked(all_keys, b)]).keys()
      save_story(cy, edit master, picked(all_stories, story), keys)
    }
    :delete_story(story) => {
      name = picked(all_stories, story)
      expect cy.delete("/stories/{name}").status() == master.delete_story(name)
    }
    :save_samples => save_originals(cy, edit master, samples.master_records())
  }
}

// A PATCH's body, with just the fields that differ.
pub fn patch_between(before: Record, after: Record) -> Text {
  (was, now) = (json.parse(json.encode(before)), json.parse(json.encode(after)))
  var fields = List<Text>()
  for name in ["parent", "title", "notes", "cents", "opened_on", "due_on", "closed_on"] {
    if was.at(name).json() != now.at(name).json() {
      fields.push("\"{name}\":{now.at(name).json()}")
    }
  }

  "\{{fields.join(",")}}"
}

pub fn present(presenter: TestClient, edit demo: model.Demo, step: PresenterStep) {
  (path, keys, today) = ("/demos/{demo.id}/records", demo.records.keys(), from_today(0))
  if keys.is_empty() and step is not :add(_, _, _) { return }
  match step {
    :edit_record(pick, change) => {
      before = copy demo.records[picked(keys, pick)].record
      after = edited(before, change, keys)
      patch = patch_between(as_of(today, before), as_of(today, after))
      expect presenter.patch("{path}/{after.key}", patch).status() == demo.replace(after)
    }
    :edit_and_pin(pick, change) => {
      present(presenter, edit demo, :edit_record(pick, change))
      present(presenter, edit demo, :pin(pick))
    }
    :add(pick, parent, change) => {
      key = picked(all_keys.filter(each => not keys.has(each)) + keys.first_items(1), pick)
      new = edited(new_record(key, keys, parent), change, keys)
      expect presenter.post(path, json.encode(as_of(today, new))).status() == demo.add(new)
    }
    :delete(pick) => {
      key = picked(keys, pick)
      expect presenter.delete("{path}/{key}").status() == demo.delete(key)
    }
    :pin(pick) => {
      key = picked(keys, pick)
      expect pin(presenter, "/demos/{demo.id}", key).status() == 204
      demo.records[key].is_pinned = true
    }
    :unpin(pick) => {
      key = picked(keys.filter(each => demo.records[each].is_pinned) + keys[..1], pick)
      expect unpin(presenter, "/demos/{demo.id}", key).status() == 204
      demo.records[key].is_pinned = false
    }
  }
}
