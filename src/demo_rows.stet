// How a demo's records are stored, and how a reset or a change loads and saves them all at once.
import sql { Row }
import time { Date }
import server/db { Tx }
import ./access { DemoRecords }
import ./dataset { Dataset }
import ./master { Revision }
import ./record { Record, RecordKey }

pub data DemoRecord {
  record: Record,  // Its dates are as of the demo's day.
  revision: Int?,  // The original's, when it was copied. `origin` says what none means.
  is_pinned: Bool = false,
}

pub DemoRecord is Row { keyed_by = ["key"] }

// The presenter added the record, or it was copied from an original that had this revision.
pub type Origin = own | copied(Int)

pub fn DemoRecord.origin(self) -> Origin {
  if @revision is some(revision) { :copied(revision) } else { :own }
}

pub fn DemoRecord.own(take record: Record) -> DemoRecord { DemoRecord { record, revision: none } }

pub fn find(edit tx: Tx, rows: sql.Writable<DemoRecords>, key: RecordKey) -> DemoRecord? {
  tx.find<DemoRecord>(rows, key)
}

pub fn has(edit tx: Tx, rows: sql.Writable<DemoRecords>, key: RecordKey) -> Bool {
  tx.find<Record>(rows, key) is not none
}

// ## A whole demo

// Call this before the others here. It changes how Postgres plans the rest of the transaction.
//
// Postgres plans by statistics that may be those of tiny demos. It would then scan every demo for
// each of this one's records, to see whose it is. This has it use indexes until the commit. A scan
// that it can't avoid then looks costly enough to compile, which takes longer than running it.
pub fn prefer_indexes(edit tx: Tx) {
  tx.execute("set local enable_seqscan = off")
  tx.execute("set local jit = off")
}

// What a demo holds before a reset or a change.
pub data Held {
  dataset: Dataset,
  pinned: List<RecordKey>,
  own: List<RecordKey>,    // The records that the presenter added.
  copies: List<Revision>,  // All the others.
}

pub fn load(edit tx: Tx, rows: sql.Writable<DemoRecords>, day: Date) -> Held {
  claim if succeeds { result.dataset.day == day }

  var records = List<Record>(), pinned = List<RecordKey>()
  var own = List<RecordKey>(), copies = List<Revision>()
  for each in take tx.all<DemoRecord>("select * from {rows}") {
    if each.is_pinned { pinned.push(each.record.key) }
    match each.origin() {
      :own => own.push(each.record.key)
      :copied(revision) => copies.push(Revision { key: each.record.key, revision })
    }

    records.push(take each.record)
  }

  dataset = Dataset.of(day, records) else panic("the database keeps each parent")
  Held { dataset, pinned, own, copies }
}

// Deletes the `removed` rows, and then adds the tenant's `fresh` records as copies. It writes to no
// row that stays, and returns the keys of the old copies among those.
pub fn save(
  edit tx: Tx,
  rows: sql.Writable<DemoRecords>,
  held: Held,
  tenant: Dataset,
  removed: [RecordKey],
  fresh: [RecordKey],
) -> List<RecordKey> {
  // One row is sent for each fresh record, with its original's revision.
  claim if succeeds { Tx.insert_all returned _ }
  claim before Tx.insert_all<DemoRecords, sql.OneOwner, DemoRecord>(_, _, sent, _) {
    sent.size == fresh.size
      and last master.find_revisions(_, _) returned found
      and every at, each in sent {
        tenant.records.get(fresh[at]) == each.record
          and each.revision == found.get(each.record.key)
          and not each.is_pinned
      }
  }

  // `is true` has Postgres hash the keys. As a join, it might compare each of them with each
  // record.
  tx.execute("delete from {rows} where (key in (select unnest({removed}::text[]))) is true")

  latest = master.find_revisions(edit tx, tenant.records.keys())
  copies = fresh.map(key => DemoRecord { record: tenant.records[key], revision: latest.get(key) })
  _ = tx.insert_all(rows, copies)

  gone = Set.of(removed)
  old_among(held.copies, latest).filter(key => not gone.has(key))
}

// A copy is old if its original has another revision now, or is gone.
fn old_among(copies: [Revision], latest: Map<RecordKey, Int>) -> List<RecordKey> {
  claim every key: RecordKey {
    result.has(key) == any each in copies {
      each.key == key and not (latest.has(key) and latest[key] == each.revision)
    }
  }

  copies.filter(each => latest.get(each.key) != each.revision).map(each => copy each.key)
}

// Gives the `kept` rows the tenant's dates. They stay in place, with their pins and revisions.
pub fn move_dates(
  edit tx: Tx,
  rows: sql.Writable<DemoRecords>,
  tenant: Dataset,
  kept: [RecordKey],
) {
  claim if succeeds { Tx.insert_all returned _ }
  claim before Tx.insert_all<DemoRecords, sql.OneOwner, Record>(_, _, sent, _) {
    sent.size == kept.size and every at, each in sent { tenant.records.get(kept[at]) == each }
  }

  _ = tx.insert_all(rows, kept.map(key => copy tenant.records[key]), """
    (key) do update set
      opened_on = excluded.opened_on, due_on = excluded.due_on, closed_on = excluded.closed_on
    """)
}
