// A customer, an order, an invoice or a support case. The master and the demos hold the same kind
// of record.
import json { Json }
import sql { Row }
import time { Date, days_between }

pub table Kind | prefix: Str {
  customer     | "customer-"
  order        | "order-"
  invoice      | "invoice-"
  support_case | "case-"
}

pub Kind is Json

fn kind_of(key: Str) -> Kind? { Kind.all.first_where(kind => key.starts_with(kind.prefix)) }

// Whether the text can name something in a path, with no escapes and only one spelling.
pub fn is_slug(text: Str) -> Bool {
  1 <= text.size <= 64 and text.bytes.all(byte => byte is 'a'..='z' | '0'..='9' | '-')
}

// A key begins with its record's kind, as in "invoice-1001". So a record can never change its kind
// under those that refer to it, and a key means the same kind in the master and in a demo.
pub type RecordKey = Text
  where is_slug(it) and kind_of(it) is not none,
    "must be customer-, order-, invoice- or case- and then a-z, 0-9 or -, in at most 64 characters"

pub type Title = Text where 1 <= it.char_count() <= 200
pub type Notes = Text where it.size <= 2_000

// Up to 15 digits, which JavaScript reads exactly.
pub type Cents = Int where -1_000_000_000_000_000 < it < 1_000_000_000_000_000

pub data Record {
  key: RecordKey,
  parent: RecordKey? = none,  // The record that this one refers to, and so requires.
  title: Title,
  notes: Notes = "",
  cents: Cents? = none,
  opened_on: Date,          // When it was signed up, placed, issued or raised.
  due_on: Date? = none,     // When it has to be renewed, shipped, paid or answered.
  closed_on: Date? = none,  // When that was done.
}

pub Record is Json
pub Record is Row { keyed_by = ["key"] }

pub fn Record.kind(self) -> Kind { kind_of(@key) else panic("a key begins with its kind") }

// ## What a record may hold

// A parent's kind always comes earlier in Kind, so references can't form a cycle.
table may_refer_to(kind: Kind, parent: Kind?) -> Bool {
  :customer     | none                            => true
  :order        | :customer                       => true
  :invoice      | :order                          => true
  :support_case | :customer or :order or :invoice => true
  _             | _                               => false
}

// A hundred years. Copying keeps a date's distance from its dataset's day, so this keeps every copy
// inside the calendar.
const max_days_away = 36_525

// No date of the record is more than a hundred years from `day`.
pub spec fn is_near(record: Record, day: Date) -> Bool {
  is_date_near(record.opened_on, day)
    and is_date_near(record.due_on, day)
    and is_date_near(record.closed_on, day)
}

spec fn is_date_near(date: Date?, day: Date) -> Bool {
  given = date else return true
  -36_525 <= days_between(day, given) <= 36_525
}

// The calendar has the years 0 to 9999, so it has a hundred on each side of this day.
pub spec fn is_mid_calendar(day: Date) -> Bool { 101 <= day.year <= 9_898 }

pub type Fault = wrong_parent | date_too_far

// Says why the record can't join a dataset whose dates are as of `day`.
pub fn Record.fault(self, day: Date) -> Fault? {
  claim result == :wrong_parent or (result is none) == is_near(self, day)

  if not may_refer_to(@kind(), if @parent is some(parent) { kind_of(parent) } else { none }) {
    return :wrong_parent
  }

  for date in [some(@opened_on), @due_on, @closed_on] {
    if date is some(given) and days_between(day, given).abs() > max_days_away {
      return :date_too_far
    }
  }

  none
}

// ## Dates

// A record isn't overdue on the day that it's due, or from the day that it's closed.
pub fn Record.is_overdue(self, today: Date) -> Bool {
  claim result
    == (@due_on is some(date) and date < today and not (@closed_on is some(done) and done <= today))

  due = @due_on else return false
  if @closed_on is some(closed) and days_between(closed, today) >= 0 { return false }
  days_between(due, today) > 0
}

pub data OutsideCalendar {}

spec fn is_later_by(after: Date?, before: Date?, days: Int) -> Bool {
  from = before else return after is none
  after is some(to) and days_between(from, to) == days
}

// Every date is exactly `days` later, and nothing else differs.
pub spec fn is_moved(after: Record, before: Record, days: Int) -> Bool {
  after.key == before.key
    and after.parent == before.parent
    and after.title == before.title
    and after.notes == before.notes
    and after.cents == before.cents
    and days_between(before.opened_on, after.opened_on) == days
    and is_later_by(after.due_on, before.due_on, days)
    and is_later_by(after.closed_on, before.closed_on, days)
}

// Each date would still be in the calendar.
pub spec fn can_move(record: Record, days: Int) -> Bool {
  record.opened_on.plus_days(days) is not none
    and (if record.due_on is some(date) { date.plus_days(days) is not none })
    and (if record.closed_on is some(date) { date.plus_days(days) is not none })
}

pub proof fn near_records_can_move(record: Record, day: Date, today: Date) {
  claim if is_near(record, day) and is_mid_calendar(today) {
    can_move(record, days_between(day, today))
  }
}

fn later(date: Date, days: Int) -> Date {
  claim if succeeds { days_between(date, result) == days }
  claim succeeds == (date.plus_days(days) is not none)

  date.plus_days(days) else fail OutsideCalendar {}
}

pub fn Record.moved(self, days: Int) -> Record {
  claim if succeeds { is_moved(result, self, days) }
  claim succeeds == can_move(self, days)

  // Each field is named, so that a new one doesn't compile until it's decided whether it moves.
  Record { key, parent, title, notes, cents, opened_on, due_on, closed_on } = self
  Record {
    key,
    parent,
    title,
    notes,
    cents,
    opened_on: later(opened_on, days),
    due_on: if due_on is some(date) { later(date, days) } else { none },
    closed_on: if closed_on is some(date) { later(date, days) } else { none },
  }
}

// A copy is overdue today exactly if its original was overdue on the day of its dataset.
pub proof fn overdue_stays_overdue(original: Record, day: Date, copied: Record, today: Date) {
  require is_moved(copied, original, days_between(day, today))

  claim copied.is_overdue(today) == original.is_overdue(day)
}

pub spec fn dates_of(record: Record) -> [Date?] {
  [some(record.opened_on), record.due_on, record.closed_on]
}

// Between any date of one record and any date of another, or of the same one, the copies have as
// many days as the originals.
pub proof fn gaps_are_kept(a: Record, b: Record, a_copy: Record, b_copy: Record, days: Int) {
  require is_moved(a_copy, a, days), is_moved(b_copy, b, days)

  claim every i in 0..3 {
    every j in 0..3 {
      if dates_of(a)[i] is some(from) and dates_of(b)[j] is some(to) {
        dates_of(a_copy)[i] is some(new_from)
          and dates_of(b_copy)[j] is some(new_to)
          and days_between(new_from, new_to) == days_between(from, to)
      }
    }
  }
}
