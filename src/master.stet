// The master dataset, which curators keep. All of its dates are as of one day, the master's day.
import error
import json { Json }
import sql { Row }
import time { Date }
import server/db { Page, Tx }
import server/http { Staff }
import server/row
import server/verbs { Verbs }
import ./access { Curator, Login }
import ./dataset { Dataset }
import ./record { Record, RecordKey }
import ./requests { Paging, RecordFilter }
import ./stories

const max_records = 100_000

pub fn add_routes(edit router: http.Router<Login>) {
  router.query("GET /master", show)
  router.change("PUT /master", set_day)
  router.read("GET /master/records", list_records)
  router.read("GET /master/records/:key", show_record)
  router.change("DELETE /master/records/:key", delete_record)

  // With every character of its titles and notes escaped, a full batch is about 15 MB of JSON.
  router.with(http.Options { max_body: 16 << 20, cpu: 2s }, group => {
    group.change("POST /master/records", save_records)
  })
}

fn find_day(edit tx: Tx) -> Date? { tx.one<Date>("select day from {access.master()}") }

pub fn day(edit tx: Tx) -> Date {
  find_day(edit tx) else fail error.conflict("the master's day isn't set", code: "no_master_day")
}

fn count_records(edit tx: Tx) -> Int {
  row.required(tx.one<Int>("select count(*) from {access.master_records()}"))
}

data Summary { day: Date?, record_count: Int }
Summary is Json { writes_null = true }

fn show(_: Staff<Login>, edit tx: Tx) -> Summary {
  Summary { day: find_day(edit tx), record_count: count_records(edit tx) }
}

type MasterDay = Date where 1900 <= it.year <= 2999, "must be in the years 1900 to 2999"
data NewDay is Json { day: MasterDay }

// Another day would move a reset's fresh records away from the ones that it keeps.
fn set_day(curator: Curator, edit tx: Tx, new: NewDay) {
  if find_day(edit tx) != new.day and count_records(edit tx) > 0 {
    fail error.conflict("the day can't change while the master has records", code: "day_is_fixed")
  }

  tx.execute("""
    insert into {access.master_for_curator(curator)} (day) values ({new.day})
    on conflict (id) do update set day = excluded.day
    """)
}

fn list_records(_: Staff<Login>, filter: RecordFilter, paging: Paging) -> Page<Record> {
  rows = access.master_records().where("starts_with(key, {filter.key_prefix()})")
  db.page<Record>(rows, "key", paging.page())
}

fn show_record(_: Staff<Login>, key: RecordKey) -> Record {
  error.found(db.find<Record>(access.master_records(), key))
}

// Returns those of the records that exist.
pub fn find_records(edit tx: Tx, keys: [RecordKey]) -> Map<RecordKey, Record> {
  found = tx.all<Record>("select * from {access.master_records()} where key = any({keys})")
  Map.of(found, each => (copy each.key, copy each))
}

// A key never gets a revision twice, even if its record is changed back, or deleted and re-added.
pub data Revision { key: RecordKey, revision: Int }
pub Revision is Row

// Returns the revisions of those of the records that exist.
pub fn find_revisions(edit tx: Tx, keys: [RecordKey]) -> Map<RecordKey, Int> {
  found =
    tx.all<Revision>("select key, revision from {access.master_records()} where key = any({keys})")
  Map.of(found, each => (copy each.key, each.revision))
}

pub data Original {
  record: Record,
  revision: Int,
  day: Date,  // The master's, which the record's dates are as of.
}

pub Original is Row

pub fn find_original(edit tx: Tx, key: RecordKey) -> Original? {
  tx.one<Original>("select * from {access.master_records()}, {access.master()} where key = {key}")
}

// Returns these records and all that they require. They have to exist.
pub fn slice(edit tx: Tx, listed: [RecordKey]) -> Dataset {
  var loaded = Map<RecordKey, Record>(), wanted = copy listed
  while not wanted.is_empty() {
    found = find_records(edit tx, wanted)
    for key, each in found { loaded[key] = each }
    wanted = found.filter_map((_, each) => copy each.parent).filter(key => not loaded.has(key))
  }

  part = Dataset.of(day(edit tx), loaded.values()) else panic("a foreign key keeps each parent")
  part.slice(listed) catch _ { panic("a listed record isn't in the master") }
}

type RecordList = List<Record> where it.size <= 1_000
data Batch is Json { records: RecordList }
data Saved is Json { added: Int, changed: Int, unchanged: Int }

// The keys of the stored records that the batch replaces with different ones.
fn changed_keys(stored: Map<RecordKey, Record>, batch: [Record]) -> List<RecordKey> {
  claim every key: RecordKey {
    result.has(key)
      == any new in batch { new.key == key and stored.has(key) and stored[key] != new }
  }

  batch
    .filter(new => stored.get(new.key) is some(before) and before != new)
    .map(new => copy new.key)
}

// Adds or replaces all of the records, or none. They may refer to each other, in any order.
fn save_records(curator: Curator, edit tx: Tx, batch: Batch) -> Saved {
  claim if succeeds { stories.revise_those_needing returned _ }
  claim before stories.revise_those_needing(_, _, revised) {
    last find_records(_, asked) returned before
      and revised == changed_keys(before, batch.records)
      and every new in batch.records { asked.has(new.key) }
  }

  // The batch is compared with what was there before it was saved.
  claim before find_records(_, _) { Tx.insert_all never called }

  master_day = day(edit tx)
  keys = batch.records.map(each => copy each.key)
  stored = find_records(edit tx, keys + batch.records.filter_map(each => copy each.parent))

  given = Set.of(keys)
  if given.size < keys.size { fail requests.repeated("records") }
  for at, each in batch.records {
    has_parent = each.parent is some(parent) and (given.has(parent) or stored.has(parent))
    requests.check_record(each, master_day, has_parent, path: "records[{at}].")
  }

  differing = batch.records.filter(each => stored.get(each.key) != each)
  added = differing.count(each => not stored.has(each.key))
  if added > 0 and count_records(edit tx) + added > max_records {
    fail error.conflict("the master can hold {max_records} records", code: "over_quota")
  }

  _ = tx.insert_all(access.master_records_for_curator(curator), differing, """
    (key) do update set
      parent = excluded.parent, title = excluded.title, notes = excluded.notes,
      cents = excluded.cents, opened_on = excluded.opened_on, due_on = excluded.due_on,
      closed_on = excluded.closed_on, revision = excluded.revision
    """)

  changed = changed_keys(stored, batch.records)
  stories.revise_those_needing(curator, edit tx, changed)
  Saved { added, changed: changed.size, unchanged: keys.size - differing.size }
}

fn delete_record(curator: Curator, edit tx: Tx, key: RecordKey) {
  records = access.master_records_for_curator(curator)
  if tx.one<Int>("select 1 from {records} where parent = {key} limit 1") is not none {
    fail requests.still_required()
  }

  if tx.one<Int>("select 1 from {access.story_records()} where key = {key} limit 1") is not none {
    fail error.conflict("a story lists this record", code: "in_story")
  }

  tx.must_change("delete from {records} where key = {key}")
}
