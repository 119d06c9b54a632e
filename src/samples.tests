// Records for the tests of several modules.
import time { Date }
import ./dataset { Dataset }
import ./record { Record, RecordKey }

pub fn date(text: Str) -> Date { Date.parse(text) else panic("not a date") }

fn sample(key: RecordKey, parent: RecordKey?, opened: Str, due: Str? = none) -> Record {
  due_on = if due is some(text) { some(date(text)) } else { none }
  Record { key, parent, title: "About {key}", opened_on: date(opened), due_on }
}

pub const master_day: Str = "2024-03-10"

// Acme has an overdue invoice with a complaint, and another that isn't due yet. Bolt has a
// question.
pub fn master_records() -> List<Record> {
  [
    sample("customer-acme", none, "2021-05-17"),
    sample("order-1", "customer-acme", "2024-01-15"),
    sample("invoice-1", "order-1", "2024-01-30", due: "2024-02-29"),
    sample("case-1", "invoice-1", "2024-03-08", due: "2024-03-10"),
    sample("order-2", "customer-acme", "2024-03-01"),
    sample("invoice-2", "order-2", "2024-03-05", due: "2024-03-15"),
    sample("customer-bolt", none, "2023-11-02"),
    sample("case-2", "customer-bolt", "2024-03-09"),
  ]
}

pub fn master() -> Dataset {
  Dataset.of(date(master_day), master_records()) else panic("complete")
}

pub fn keys_of(dataset: Dataset) -> Text { dataset.records.keys().sorted().join(" ") }
