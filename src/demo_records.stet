// A presenter reads, edits and pins the records of their demo.
import error
import format { Flat }
import json { Json }
import time { Date, days_between }
import server/db { Page, Tx }
import server/http
import server/verbs { Verbs }
import ./access { Login, Presenter }
import ./demo_rows { DemoRecord }
import ./demos { Demo }
import ./record { Kind, Record, RecordKey, is_moved }
import ./requests { Paging, RecordFilter }

pub fn add_routes(edit router: http.Router<Login>) {
  router.query("GET /demos/:id/records", list_records)
  router.query("GET /demos/:id/records/:key", show_record)
  router.change("POST /demos/:id/records", add_record)
  router.change("PATCH /demos/:id/records/:key", edit_record)
  router.change("DELETE /demos/:id/records/:key", delete_record)
  router.change("PUT /demos/:id/records/:key/pin", pin)
  router.change("DELETE /demos/:id/records/:key/pin", unpin)
}

// ## Reading

pub data RecordView { kind: Kind, record: Flat<Record>, is_pinned: Bool, is_overdue: Bool }
pub RecordView is Json

pub fn view(stored: DemoRecord, demo: Demo, today: Date) -> RecordView {
  claim if succeeds {
    is_moved(result.record.value, stored.record, days_between(demo.day, today))
  }

  claim if succeeds { result.is_pinned == stored.is_pinned }

  // However many days have passed, just the same records are overdue.
  claim if succeeds { result.is_overdue == stored.record.is_overdue(demo.day) }

  shown = demo.shown(stored.record, today)
  RecordView {
    kind: shown.kind(),
    record: Flat(shown),
    is_pinned: stored.is_pinned,
    is_overdue: shown.is_overdue(today),
  }
}

data PinFilter is http.Query { is_pinned: Bool? = none }

fn list_records(
  presenter: Presenter,
  edit tx: Tx,
  id: Int,
  filter: RecordFilter,
  pins: PinFilter,
  paging: Paging,
) -> Page<RecordView> {
  demo = demos.find(presenter, edit tx, id)

  var rows =
    access.records_for_presenter(presenter, id).where("starts_with(key, {filter.key_prefix()})")
  if pins.is_pinned is some(is_pinned) { rows = rows.where("is_pinned = {is_pinned}") }
  page = tx.page<DemoRecord>(rows, "key", paging.page())
  today = demos.today()
  Page { items: page.items.map(stored => view(stored, demo, today)), next: page.next }
}

fn show_record(presenter: Presenter, edit tx: Tx, id: Int, key: RecordKey) -> RecordView {
  demo = demos.find(presenter, edit tx, id)
  stored = demo_rows.find(edit tx, access.records_for_presenter(presenter, id), key)
  view(error.found(stored), demo, demos.today())
}

// ## Editing

// The parent is only looked for in this demo.
pub fn has_parent(presenter: Presenter, edit tx: Tx, demo: Demo, new: Record) -> Bool {
  records = access.records_for_presenter(presenter, demo.id.value)
  new.parent is some(parent) and demo_rows.has(edit tx, records, parent)
}

fn check_in_demo(presenter: Presenter, edit tx: Tx, demo: Demo, new: Record, today: Date) {
  requests.check_record(new, today, has_parent(presenter, edit tx, demo, new))
}

pub fn check_room(presenter: Presenter, edit tx: Tx, demo: Demo) {
  if demos.count_records(presenter, edit tx, demo.id.value) >= demo.size_limit {
    fail error.conflict("the demo is at its limit of {demo.size_limit} records", code: "demo_full")
  }
}

fn add_record(presenter: Presenter, edit tx: Tx, id: Int, new: Record) -> http.Response {
  demo = demos.find(presenter, edit tx, id)
  today = demos.today()
  check_in_demo(presenter, edit tx, demo, new, today)

  records = access.records_for_presenter(presenter, id)
  if demo_rows.has(edit tx, records, new.key) {
    fail error.conflict("the demo has a record with that key", code: "key_taken")
  }

  check_room(presenter, edit tx, demo)
  tx.insert(records, DemoRecord.own(demo.to_store(new, today)))
  http.empty(201)
}

fn edit_record(
  presenter: Presenter,
  edit tx: Tx,
  id: Int,
  key: RecordKey,
  patch: http.Patch<Record>,
) {
  demo = demos.find(presenter, edit tx, id)
  records = access.records_for_presenter(presenter, id)
  before = error.found(tx.find<Record>(records, key))  // A patch only reaches these columns.
  today = demos.today()
  after = patch.applied_to(demo.shown(before, today))
  if after.key != key {
    fail error.with_field(error.new(422, "can't be changed", code: "key_is_fixed"), "key")
  }

  check_in_demo(presenter, edit tx, demo, after, today)
  tx.save(records, before, demo.to_store(after, today))
}

fn delete_record(presenter: Presenter, edit tx: Tx, id: Int, key: RecordKey) {
  records = access.records_for_presenter(presenter, id)
  stored = error.found(demo_rows.find(edit tx, records, key))
  if stored.is_pinned {
    fail error.conflict("unpin the record first", code: "pinned")
  }

  if tx.one<Int>("select 1 from {records} where parent = {key} limit 1") is not none {
    fail requests.still_required()
  }

  tx.delete(records, stored)
}

// ## Pinning

fn pin(presenter: Presenter, edit tx: Tx, id: Int, key: RecordKey) {
  tx.must_change(
    "update {access.records_for_presenter(presenter, id)} set is_pinned = true where key = {key}"
  )
}

fn unpin(presenter: Presenter, edit tx: Tx, id: Int, key: RecordKey) {
  tx.must_change(
    "update {access.records_for_presenter(presenter, id)} set is_pinned = false where key = {key}"
  )
}
