// A presenter puts one record back as the master has it now, without a reset.
import error
import json
import sql
import time { Date, days_between }
import server/db { Db, Tx }
import server/http
import server/row_ids { Id }
import server/verbs { Verbs }
import ./access { DemoRecords, Demos, Login, Presenter }
import ./demo_records { RecordView, check_room, has_parent }
import ./demo_rows { DemoRecord }
import ./demos { Demo }
import ./fit
import ./master { Original }
import ./record { Record, RecordKey, is_moved }

pub fn add_routes(edit router: http.Router<Login>) {
  router.change("POST /demos/:id/records/:key/restore", restore_record)
}

// Only the record is sent. The demo's id keeps a repeat from showing it once the demo is deleted.
data Restored { demo: Id<Demos>, view: RecordView }
Restored is row_ids.Searchable { skip view }

// An error's message is logged, and so can't hold a key. That's why this refusal is a reply, and no
// failure. As with any 409, nothing is saved and its idempotency key stays free.
data ParentMissing { parent: RecordKey }
ParentMissing is row_ids.Searchable { skip parent }

type Answer = restored(Restored) | refused(ParentMissing)

Answer is http.Reply {
  fn respond(take self) -> http.Response {
    match take self {
      :restored(restored) => http.Reply.respond(restored.view)
      :refused(missing) => {
        message = "the demo doesn't have this record's original parent, {missing.parent}"
        http.json(409, json.object().text("error", message).text("code", "parent_missing").finish())
      }
    }
  }
}

// Makes one record a fresh copy of the master's, and writes to no other.
fn restore_record(presenter: Presenter, edit tx: Tx, id: Int, key: RecordKey) -> Answer {
  // The reply is the master's record as a new demo would show it today, whatever this demo's day.
  claim if succeeds and result is :restored(restored) {
    last master.find_original(_, asked) returned some(original)
      and asked == key
      and last demos.today() returned today
      and is_moved(restored.view.record.value, original.record, days_between(original.day, today))
      and restored.view.is_overdue == original.record.is_overdue(original.day)
  }

  // Just one row is sent, and it's a fresh copy. It never replaces the presenter's own record, or
  // changes a pin.
  claim if succeeds {
    Tx.save.calls.size + Tx.insert.calls.size == if result is :restored(_) { 1 } else { 0 }
  }

  claim never uses Db.write except [Tx.save, Tx.insert]
  claim before Tx.save<DemoRecords, sql.OneOwner, DemoRecord>(_, _, replaced, sent) {
    last demos.find(_, _, _) returned demo
      and last master.find_original(_, _) returned some(original)
      and is_fresh_copy(sent, original, demo.day)
      and last demo_rows.find(_, _, asked) returned some(held)
      and asked == key
      and replaced == held
      and held.revision is not none
      and sent.is_pinned == held.is_pinned
  }

  // A record only comes back if a story needed it, and never takes the demo over its limit.
  claim before Tx.insert<DemoRecords, sql.OneOwner, DemoRecord>(_, _, sent) {
    last demos.find(_, _, _) returned demo
      and last master.find_original(_, _) returned some(original)
      and is_fresh_copy(sent, original, demo.day)
      and not sent.is_pinned
      and last demos.has_all_needs(_, _, _) returned true
      and last was_needed(_, _, _, asked) returned true
      and asked == key
      and last demos.count_records(_, _, _) returned size
      and size + 1 <= demo.size_limit
  }

  // It's never left without its parent.
  claim if succeeds and result is :restored(restored) {
    restored.view.record.value.parent is none
      or (last has_parent(_, _, _, child) returned true
        and child.parent == restored.view.record.value.parent)
  }

  // Of all that it requires in the master, none is stood in for by a record that the presenter
  // added under another parent.
  claim if succeeds {
    last master.slice(_, listed) returned needed
      and listed == [key]
      and last find_own(_, _, asked) returned own
      and every required, original in needed.records {
        asked.has(required)
          and every each in own { each.key != required or each.parent == original.parent }
      }
  }

  claim before master.find_original(_, _) { access.hold_master returned _ }
  claim before master.slice(_, _) { access.hold_master returned _ }

  demo = demos.find(presenter, edit tx, id)
  rows = access.records_for_presenter(presenter, id)
  held = demo_rows.find(edit tx, rows, key)
  match held {
    some(before) => if before.origin() is :own { fail no_original() }
    none => check_can_come_back(presenter, edit tx, demo, key)
  }

  access.hold_master(presenter, edit tx)
  original = master.find_original(edit tx, key) else fail no_original()
  check_keys_are_free(edit tx, rows, key)
  if original.record.parent is some(parent)
      and not has_parent(presenter, edit tx, demo, original.record) {
    return :refused(ParentMissing { parent })
  }

  after = DemoRecord {
    record: demo.to_store(original.record, original.day),
    revision: original.revision,
    is_pinned: held?.is_pinned else false,
  }

  if held is some(before) {
    tx.save(rows, before, after)
  } else {
    check_room(presenter, edit tx, demo)
    tx.insert(rows, after)
  }

  :restored(Restored { demo: demo.id, view: demo_records.view(after, demo, demos.today()) })
}

spec fn is_fresh_copy(row: DemoRecord, original: Original, day: Date) -> Bool {
  is_moved(row.record, original.record, days_between(original.day, day))
    and row.revision == original.revision
}

// A presenter can't read the master, so this is decided without a look at what it has.
fn check_can_come_back(presenter: Presenter, edit tx: Tx, demo: Demo, key: RecordKey) {
  if not demos.has_all_needs(presenter, edit tx, demo) {
    fail error.conflict("reset this demo before you bring a record back", code: "reset_first")
  }

  if not was_needed(presenter, edit tx, demo, key) { fail error.not_found() }
}

// Whether one of the demo's included stories needed the record when it was last copied in.
fn was_needed(presenter: Presenter, edit tx: Tx, demo: Demo, key: RecordKey) -> Bool {
  tx.one<Int>("""
    select 1 from {access.choices_for_presenter(presenter, demo.id.value)}
    where status = 'included' and {key} = any(needed) limit 1
    """)
    is not none
}

// Returns those of the records that the presenter added.
fn find_own(edit tx: Tx, rows: sql.Writable<DemoRecords>, keys: [RecordKey]) -> List<Record> {
  found = tx.all<DemoRecord>("select * from {rows} where key = any({keys})")
  found.filter(each => each.origin() is :own).map(each => copy each.record)
}

// A restore is refused for the same clash as a story that lists just this record would be.
fn check_keys_are_free(edit tx: Tx, rows: sql.Writable<DemoRecords>, key: RecordKey) {
  needed = master.slice(edit tx, [key])
  own = find_own(edit tx, rows, needed.records.keys())
  if own.any(each => fit.takes_key(each, needed)) {
    fail error.conflict(
      "you added a record with a key that this one requires, under another parent than the master's",
      code: "key_taken",
    )
  }
}

fn no_original() -> error.Error {
  error.conflict("the master has no original of this record", code: "no_original")
}
