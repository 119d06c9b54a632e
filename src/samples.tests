// Records for the tests of several modules.
import time { Date }
import ./dataset { Dataset }
import ./record { Record, RecordKey }

pub fn date(text: Str) -> Date { Date.parse(text) else panic("not a date") }

fn made_up(key: RecordKey, parent: RecordKey?, opened: Str, due: Str? = none) -> Record {
  due_on = if due is some(text) { some(date(text)) } else { none }
  Record { key, parent, title: "About {key}", opened_on: date(opened), due_on }
}

pub const master_day: Str = "2024-03-10"

// Acme has an overdue invoice with a complaint, and another that isn't due yet. Bolt has a
// question.
pub fn master_records() -> List<Record> {
  [
    made_up("customer-acme", none, "2021-05-17"),
    made_up("order-1", "customer-acme", "2024-01-15"),
    Record { ..made_up("invoice-1", "order-1", "2024-01-30", due: "2024-02-29"), cents: 480_000 },
    made_up("case-1", "invoice-1", "2024-03-08", due: "2024-03-10"),
    made_up("order-2", "customer-acme", "2024-03-01"),
    made_up("invoice-2", "order-2", "2024-03-05", due: "2024-03-15"),
    made_up("customer-bolt", none, "2023-11-02"),
    made_up("case-2", "customer-bolt", "2024-03-09"),
  ]
}

pub fn sample(key: Str) -> Record {
  master_records().first_where(each => each.key == key) else panic("no such sample")
}

// Each of these records requires those before it.
pub const chain: List<RecordKey> = ["customer-acme", "order-1", "invoice-1", "case-1"]
pub type Link = Int where 0 <= it < 4

// A few days before or after another date.
pub type Offset = Int where -3 <= it <= 3

pub fn master() -> Dataset {
  Dataset.of(date(master_day), master_records()) else panic("complete")
}

pub fn keys_of(dataset: Dataset) -> Text { dataset.records.keys().sorted().join(" ") }
