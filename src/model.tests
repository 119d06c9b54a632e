// A slow model of the whole service, written from README.md and NOTES.md. It calls none of the
// service's code. Each method that changes it returns the status or the refusal that its route
// should send.
//
// Every date here is as of the master's day, even in a demo. So days passing do nothing to it.
import json { Json }
import time { Date }
import ./record { Record, RecordKey }

pub type Origin = fresh_copy | old_copy | added
pub data Held { record: Record, origin: Origin, is_pinned: Bool = false }

pub data Chosen {
  name: Text,
  status: Text = "deleted",
  is_listed: Bool = false,
  copied: List<RecordKey> = [],  // What it needed when it was last copied in.
}

pub data Demo {
  id: Int,
  name: Text = "Monday's call",
  limit: Int,
  day: Date,
  stories: List<Chosen>,
  records: Map<RecordKey, Held> = Map(),
}

pub data Master {
  records: Map<RecordKey, Record> = Map(),
  stories: Map<Text, List<RecordKey>> = Map(),
}

pub data Model { master: Master = Master {}, demos: List<Demo> = [] }

pub fn Demo.in_order(self) -> List<Held> {
  @records.values().sorted_by(held => copy held.record.key)
}

pub fn Held.is_overdue(self, master_day: Date) -> Bool {
  is_closed = @record.closed_on is some(closed) and closed <= master_day
  @record.due_on is some(due) and due < master_day and not is_closed
}

fn with_all_required(keys: [RecordKey], records: [Record]) -> Set<RecordKey> {
  var found = Set.of(keys)
  for _ in records {
    for each in records {
      if found.has(each.key) and each.parent is some(parent) { found.add(parent) }
    }
  }

  found
}

// The records that a story needs, or none if there's no such story.
pub fn Master.contents(self, name: Str) -> Map<RecordKey, Record>? {
  needed = with_all_required(try @stories.get(name), @records.values())
  Map.of(needed.keys(), key => (copy key, copy @records[key]))
}

// ## What a curator does

pub fn Master.save(edit self, batch: [Record]) -> Int {
  var records = copy @records
  for each in batch { records[each.key] = each }
  if Set.of(batch.map(each => copy each.key)).size < batch.size { return 422 }
  if batch.any(each => each.parent is some(parent) and not records.has(parent)) { return 422 }
  @records = records
  200
}

pub fn Master.delete(edit self, key: RecordKey) -> Int {
  if @records.any((_, each) => each.parent == key) { return 409 }
  if @stories.any((_, listed) => listed.has(key)) { return 409 }
  if @records.swap_remove(key) is none { 404 } else { 204 }
}

pub fn Master.save_story(edit self, name: Str, keys: [RecordKey]) -> Int {
  if keys.any(key => not @records.has(key)) { return 422 }
  @stories[name] = keys
  204
}

pub fn Master.delete_story(edit self, name: Str) -> Int {
  if @stories.swap_remove(name) is none { 404 } else { 204 }
}

// ## What a presenter does

pub fn Demo.add(edit self, new: Record) -> Int {
  if new.parent is some(parent) and not @records.has(parent) { return 422 }
  if @records.has(new.key) or @records.size == @limit { return 409 }
  @records[new.key] = Held { record: new, origin: :added }
  201
}

pub fn Demo.replace(edit self, new: Record) -> Int {
  if new.parent is some(parent) and not @records.has(parent) { return 422 }
  @records[new.key].record = new
  204
}

pub fn Demo.delete(edit self, key: RecordKey) -> Int {
  if @records[key].is_pinned or @records.any((_, held) => held.record.parent == key) { return 409 }
  _ = @records.swap_remove(key)
  204
}

// Returns the refusal, if there is one, and any key that it names. Every demo here was made by this
// version, so none has to be reset first.
pub fn Demo.restore(edit self, master: Master, key: RecordKey) -> Text? {
  was_needed = @stories.any(story => story.status == "included" and story.copied.has(key))
  if not @records.has(key) and not was_needed { return "404" }
  if @records.get(key)?.origin == :added or not master.records.has(key) { return "409 no_original" }

  required = with_all_required([key], master.records.values())
  if takes_a_key(
    @records,
    Map.of(required.keys(), each => (copy each, copy master.records[each])),
  ) {
    return "409 key_taken"
  }

  var after = copy @records
  is_pinned = @records.has(key) and @records[key].is_pinned
  after[key] = Held { record: master.records[key], origin: :fresh_copy, is_pinned }
  for _, held in after {
    if held.record.parent is some(parent) and not after.has(parent) {
      return "409 parent_missing {parent}"
    }
  }

  if after.size > @limit { return "409 demo_full" }
  @records = after
  none
}

pub fn Demo.reset(edit self, master: Master, today: Date) {
  pins = @records.keys().filter(key => @records[key].is_pinned)
  kept = with_all_required(pins, @records.map((_, held) => copy held.record))
  @records.retain((key, _) => kept.has(key))
  @day = today

  for edit story in @stories {
    story = Chosen { name: story.name }
    needed = master.contents(story.name) else continue
    story.status = "key_taken"
    if takes_a_key(@records, needed) { continue }

    var with_story = copy @records
    for key, original in needed {
      if not with_story.has(key) {
        with_story[key] = Held { record: original, origin: :fresh_copy }
      }
    }

    story.status = "too_large"
    if with_story.size > @limit { continue }
    @records = with_story
    story.status = "included"
    story.copied = needed.keys()
    story.is_listed = needed.any((key, _) => @records[key].origin == :old_copy)
  }
}

pub data Patch { name: Text?, size_limit: Int?, stories: List<Text>? }
pub Patch is Json

pub fn Demo.change(edit self, master: Master, patch: Patch) -> Int {
  listed = @stories.map(story => copy story.name)
  names = copy patch.stories else copy listed
  if Set.of(names).size < names.size { return 422 }
  if names.any(name => not listed.has(name) and not master.stories.has(name)) { return 422 }

  var after = Demo { ..self, name: patch.name else @name, limit: patch.size_limit else @limit }
  if patch.stories is not none or patch.size_limit is not none {
    after.records.retain((key, _) => @staying(names).has(key))
    if after.records.size > after.limit { return 409 }

    after.stories = []
    for name in names {
      chosen = if @stories.first_where(story => story.name == name and story.status == "included")
          is some(story) {
        copy story
      } else {
        after.try_story(master, name, @records)
      }

      after.stories.push(chosen)
    }
  }

  self = after
  200
}

// The records that stay if only these stories are listed.
fn Demo.staying(self, names: [Text]) -> Set<RecordKey> {
  stays = @records.keys().filter(key => {
    needing = @stories.filter(story => story.copied.has(key))
    @records[key].is_pinned
      or @records[key].origin == :added
      or needing.is_empty()
      or needing.any(story => names.has(story.name))
  })

  with_all_required(stays, @records.map((_, held) => copy held.record))
}

// `before` is what the demo held before the request.
fn Demo.try_story(edit self, master: Master, name: Str, before: Map<RecordKey, Held>) -> Chosen {
  needed = master.contents(name) else return Chosen { name }
  if takes_a_key(before, needed) { return Chosen { name, status: "key_taken" } }

  var with_story = copy @records
  for key in with_all_required(needed.keys(), before.map((_, held) => copy held.record)) {
    with_story[key] = copy before.get(key) else Held { record: needed[key], origin: :fresh_copy }
  }

  if with_story.size > @limit { return Chosen { name, status: "too_large" } }
  @records = with_story
  is_listed = needed.any((key, _) => @records[key].origin == :old_copy)
  Chosen { name, status: "included", is_listed, copied: needed.keys() }
}

fn takes_a_key(records: Map<RecordKey, Held>, needed: Map<RecordKey, Record>) -> Bool {
  records.any((key, held) => {
    held.origin == :added and needed.has(key) and needed[key].parent != held.record.parent
  })
}

// ## Stale demos
// There are no revisions here. The model compares the master before and after each request.

pub fn Model.notice_changes(edit self, before: Master) {
  for edit demo in @demos {
    for key in demo.records.keys() {
      edit held = demo.records[key]
      if held.origin == :fresh_copy and @master.records.get(key) != before.records.get(key) {
        held.origin = :old_copy
      }
    }

    for edit story in demo.stories {
      if story.status == "included"
          and @master.contents(story.name) != before.contents(story.name) {
        story.is_listed = true
      }
    }
  }
}

pub fn Demo.changed_stories(self) -> List<Text> {
  @stories.filter(story => story.is_listed).map(story => copy story.name)
}
