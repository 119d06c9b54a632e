// A presenter reads, edits, pins and restores the records of their demo.
import error
import format { Flat }
import json { Json }
import sql
import time { Date, days_between }
import server/db { Db, Page, Tx }
import server/http
import server/row_ids { Id }
import server/verbs { Verbs }
import ./access { DemoRecords, Demos, Login, Presenter }
import ./demo_rows { DemoRecord }
import ./demos { Demo }
import ./fit
import ./master { Original }
import ./record { Kind, Record, RecordKey, is_moved }
import ./requests { Paging, RecordFilter }

pub fn add_routes(edit router: http.Router<Login>) {
  router.query("GET /demos/:id/records", list_records)
  router.query("GET /demos/:id/records/:key", show_record)
  router.change("POST /demos/:id/records", add_record)
  router.change("PATCH /demos/:id/records/:key", edit_record)
  router.change("DELETE /demos/:id/records/:key", delete_record)
  router.change("PUT /demos/:id/records/:key/pin", pin)
  router.change("DELETE /demos/:id/records/:key/pin", unpin)
  router.with_errors(
    (_, e) => name_missing_parent(e),
    group => {
      group.change("POST /demos/:id/records/:key/restore", restore_record)
    },
  )
}

// ## Reading

data RecordView is Json { kind: Kind, record: Flat<Record>, is_pinned: Bool, is_overdue: Bool }

fn view(stored: DemoRecord, demo: Demo, today: Date) -> RecordView {
  claim if succeeds {
    is_moved(result.record.value, stored.record, days_between(demo.day, today))
  }

  claim if succeeds { result.is_pinned == stored.is_pinned }

  // However many days have passed, just the same records are overdue.
  claim if succeeds { result.is_overdue == stored.record.is_overdue(demo.day) }

  shown = demo.shown(stored.record, today)
  RecordView {
    kind: shown.kind(),
    record: Flat(shown),
    is_pinned: stored.is_pinned,
    is_overdue: shown.is_overdue(today),
  }
}

data PinFilter is http.Query { is_pinned: Bool? = none }

fn list_records(
  presenter: Presenter,
  edit tx: Tx,
  id: Int,
  filter: RecordFilter,
  pins: PinFilter,
  paging: Paging,
) -> Page<RecordView> {
  demo = demos.find(presenter, edit tx, id)

  var rows =
    access.records_for_presenter(presenter, id).where("starts_with(key, {filter.key_prefix()})")
  if pins.is_pinned is some(is_pinned) { rows = rows.where("is_pinned = {is_pinned}") }
  page = tx.page<DemoRecord>(rows, "key", paging.page())
  today = demos.today()
  Page { items: page.items.map(stored => view(stored, demo, today)), next: page.next }
}

fn show_record(presenter: Presenter, edit tx: Tx, id: Int, key: RecordKey) -> RecordView {
  demo = demos.find(presenter, edit tx, id)
  stored = demo_rows.find(edit tx, access.records_for_presenter(presenter, id), key)
  view(error.found(stored), demo, demos.today())
}

// ## Editing

// The parent is only looked for in this demo.
fn has_parent(presenter: Presenter, edit tx: Tx, demo: Demo, new: Record) -> Bool {
  records = access.records_for_presenter(presenter, demo.id.value)
  new.parent is some(parent) and demo_rows.has(edit tx, records, parent)
}

fn check_in_demo(presenter: Presenter, edit tx: Tx, demo: Demo, new: Record, today: Date) {
  requests.check_record(new, today, has_parent(presenter, edit tx, demo, new))
}

fn check_room(presenter: Presenter, edit tx: Tx, demo: Demo) {
  if demos.count_records(presenter, edit tx, demo.id.value) >= demo.size_limit {
    fail error.conflict("the demo is at its limit of {demo.size_limit} records", code: "demo_full")
  }
}

fn add_record(presenter: Presenter, edit tx: Tx, id: Int, new: Record) -> http.Response {
  demo = demos.find(presenter, edit tx, id)
  today = demos.today()
  check_in_demo(presenter, edit tx, demo, new, today)

  records = access.records_for_presenter(presenter, id)
  if demo_rows.has(edit tx, records, new.key) {
    fail error.conflict("the demo has a record with that key", code: "key_taken")
  }

  check_room(presenter, edit tx, demo)
  tx.insert(records, DemoRecord.own(demo.to_store(new, today)))
  http.empty(201)
}

fn edit_record(
  presenter: Presenter,
  edit tx: Tx,
  id: Int,
  key: RecordKey,
  patch: http.Patch<Record>,
) {
  demo = demos.find(presenter, edit tx, id)
  records = access.records_for_presenter(presenter, id)
  before = error.found(tx.find<Record>(records, key))  // A patch only reaches these columns.
  today = demos.today()
  after = patch.applied_to(demo.shown(before, today))
  if after.key != key {
    fail error.with_field(error.new(422, "can't be changed", code: "key_is_fixed"), "key")
  }

  check_in_demo(presenter, edit tx, demo, after, today)
  tx.save(records, before, demo.to_store(after, today))
}

fn delete_record(presenter: Presenter, edit tx: Tx, id: Int, key: RecordKey) {
  records = access.records_for_presenter(presenter, id)
  stored = error.found(demo_rows.find(edit tx, records, key))
  if stored.is_pinned {
    fail error.conflict("unpin the record first", code: "pinned")
  }

  if tx.one<Int>("select 1 from {records} where parent = {key} limit 1") is not none {
    fail requests.still_required()
  }

  tx.delete(records, stored)
}

// ## Pinning

fn pin(presenter: Presenter, edit tx: Tx, id: Int, key: RecordKey) {
  tx.must_change(
    "update {access.records_for_presenter(presenter, id)} set is_pinned = true where key = {key}"
  )
}

fn unpin(presenter: Presenter, edit tx: Tx, id: Int, key: RecordKey) {
  tx.must_change(
    "update {access.records_for_presenter(presenter, id)} set is_pinned = false where key = {key}"
  )
}

// ## Restoring

// Only the record is sent. The demo's id keeps a repeat from showing it once the demo is deleted.
data Restored { demo: Id<Demos>, view: RecordView }
Restored is row_ids.Searchable { skip view }

Restored is http.Reply {
  fn respond(take self) -> http.Response { http.Reply.respond(@view) }
}

// Makes one record a fresh copy of the master's, and writes to no other.
fn restore_record(presenter: Presenter, edit tx: Tx, id: Int, key: RecordKey) -> Restored {
  // The reply is the master's record as a new demo would show it today, whatever this demo's day.
  claim if succeeds {
    last master.find_original(_, asked) returned some(original)
      and asked == key
      and last demos.today() returned today
      and is_moved(result.view.record.value, original.record, days_between(original.day, today))
      and result.view.is_overdue == original.record.is_overdue(original.day)
  }

  // Just one row is sent, and it's a fresh copy. It never replaces the presenter's own record, or
  // changes a pin.
  claim if succeeds { Tx.save.calls.size + Tx.insert.calls.size == 1 }
  claim never uses Db.write except [Tx.save, Tx.insert]
  claim before Tx.save<DemoRecords, sql.OneOwner, DemoRecord>(_, _, replaced, sent) {
    last demos.find(_, _, _) returned demo
      and last master.find_original(_, _) returned some(original)
      and is_fresh_copy(sent, original, demo.day)
      and last demo_rows.find(_, _, asked) returned some(held)
      and asked == key
      and replaced == held
      and held.revision is not none
      and sent.is_pinned == held.is_pinned
  }

  // A record only comes back if a story needed it, and never takes the demo over its limit.
  claim before Tx.insert<DemoRecords, sql.OneOwner, DemoRecord>(_, _, sent) {
    last demos.find(_, _, _) returned demo
      and last master.find_original(_, _) returned some(original)
      and is_fresh_copy(sent, original, demo.day)
      and not sent.is_pinned
      and last demos.has_all_needs(_, _, _) returned true
      and last demos.was_needed(_, _, _, asked) returned true
      and asked == key
      and last demos.count_records(_, _, _) returned size
      and size + 1 <= demo.size_limit
  }

  // It's never left without its parent.
  claim if succeeds {
    result.view.record.value.parent is none
      or (last has_parent(_, _, _, child) returned true
        and child.parent == result.view.record.value.parent)
  }

  // Of all that it requires in the master, none is stood in for by a record that the presenter
  // added under another parent.
  claim if succeeds {
    last master.slice(_, listed) returned needed
      and listed == [key]
      and last find_own(_, _, asked) returned own
      and every required, original in needed.records {
        asked.has(required) and (not own.has(required) or own[required].parent == original.parent)
      }
  }

  claim before master.find_original(_, _) { access.hold_master returned _ }
  claim before master.slice(_, _) { access.hold_master returned _ }

  demo = demos.find(presenter, edit tx, id)
  records = access.records_for_presenter(presenter, id)
  held = demo_rows.find(edit tx, records, key)
  match held {
    some(before) => if before.origin() is :own { fail no_original() }
    none => check_can_come_back(presenter, edit tx, demo, key)
  }

  access.hold_master(presenter, edit tx)
  original = master.find_original(edit tx, key) else fail no_original()
  check_keys_are_free(edit tx, records, key)
  if original.record.parent is some(parent)
      and not has_parent(presenter, edit tx, demo, original.record) {
    fail parent_missing(parent)
  }

  after = DemoRecord {
    record: demo.to_store(original.record, original.day),
    revision: original.revision,
    is_pinned: held?.is_pinned else false,
  }

  if held is some(before) {
    tx.save(records, before, after)
  } else {
    check_room(presenter, edit tx, demo)
    tx.insert(records, after)
  }

  Restored { demo: demo.id, view: view(after, demo, demos.today()) }
}

spec fn is_fresh_copy(row: DemoRecord, original: Original, day: Date) -> Bool {
  is_moved(row.record, original.record, days_between(original.day, day))
    and row.revision == original.revision
}

// A presenter can't read the master, so this is decided without a look at what it has.
fn check_can_come_back(presenter: Presenter, edit tx: Tx, demo: Demo, key: RecordKey) {
  if not demos.has_all_needs(presenter, edit tx, demo) {
    fail error.conflict("reset this demo before you bring a record back", code: "reset_first")
  }

  if not demos.was_needed(presenter, edit tx, demo, key) { fail error.not_found() }
}

// Returns those of the records that the presenter added.
fn find_own(
  edit tx: Tx,
  records: sql.Writable<DemoRecords>,
  keys: [RecordKey],
) -> Map<RecordKey, Record> {
  found = tx.all<DemoRecord>("select * from {records} where key = any({keys})")
  Map.of(
    found.filter(each => each.origin() is :own),
    each => (copy each.record.key, copy each.record),
  )
}

// A restore is refused for the same clash as a story that lists just this record would be.
fn check_keys_are_free(edit tx: Tx, records: sql.Writable<DemoRecords>, key: RecordKey) {
  needed = master.slice(edit tx, [key])
  own = find_own(edit tx, records, needed.records.keys())
  if own.any((_, each) => fit.takes_key(each, needed)) {
    fail error.conflict(
      "you added a record with a key that this one requires, under another parent than the master's",
      code: "key_taken",
    )
  }
}

fn no_original() -> error.Error {
  error.conflict("the master has no original of this record", code: "no_original")
}

// An error's own message is logged, and so can't hold a key. This one carries it to the reply.
fn parent_missing(parent: RecordKey) -> error.Error {
  error.with_sentence(
    error.conflict(code: "parent_missing"),
    `the demo doesn't have this record's original parent, {parent}`,
    [("parent", copy parent)],
  )
}

// Any other failure goes on to the server's usual reply.
fn name_missing_parent(take e: error.Error) -> http.Response {
  (sentence, [(name, value)]) = e.sentence() else fail e
  message = sentence.replace("\{{name}}", value)
  http.json(e.status, json.object().text("error", message).text("code", e.client_code()).finish())
}
