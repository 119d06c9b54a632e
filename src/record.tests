import ./samples { date }

fn invoice() -> Record {
  Record {
    key: "invoice-1",
    parent: "order-1",
    title: "January",
    opened_on: date("2024-01-31"),
    due_on: date("2024-03-01"),
  }
}

test "a key names its kind, and has one spelling" {
  expect invoice().kind() == :invoice
  key = each("", "invoice", "bill-1", "Invoice-1", "invoice-A", "invoice-1/2", "case-é")
  expect RecordKey.of(key) is none
}

test "each kind refers only to the kinds that it should" {
  keys: List<RecordKey> = ["customer-1", "order-1", "invoice-1", "case-1"]
  var allowed = List<Text>()
  for key in keys {
    if (Record { ..invoice(), key, parent: none }).fault(date("2024-01-01")) is none {
      allowed.push(key)
    }

    for parent in keys {
      if (Record { ..invoice(), key, parent }).fault(date("2024-01-01")) is none {
        allowed.push("{key} > {parent}")
      }
    }
  }

  expect allowed == [
    "customer-1",
    "order-1 > customer-1",
    "invoice-1 > order-1",
    "case-1 > customer-1",
    "case-1 > order-1",
    "case-1 > invoice-1",
  ]
}

test "a date may be a hundred years from its dataset's day, and no more" {
  day = date("2000-01-01")
  expect (Record { ..invoice(), due_on: date("2100-01-01") }).fault(day) is none
  expect (Record { ..invoice(), due_on: date("2100-01-02") }).fault(day) == :date_too_far
  expect (Record { ..invoice(), closed_on: date("9999-12-31") }).fault(day) == :date_too_far
  expect (Record { ..invoice(), opened_on: date("0000-01-01") }).fault(day) == :date_too_far
}

test "a record is overdue from the day after it's due until the day that it's closed" {
  paid_late = Record { ..invoice(), closed_on: date("2024-03-04") }
  days = ["2024-03-01", "2024-03-02", "2024-03-03", "2024-03-04"]
  expect days.map(day => paid_late.is_overdue(date(day))) == [false, true, true, false]
  expect invoice().is_overdue(date("2030-01-01"))
  expect not (Record { ..invoice(), due_on: none }).is_overdue(date("2030-01-01"))
}

test "moving counts days, and not months or years" {
  moved = invoice().moved(366)
  expect moved.opened_on == date("2025-01-31") and moved.due_on == date("2025-03-02")
  expect moved.moved(-366) == invoice()
  expect invoice().moved(3_000_000) fails OutsideCalendar {}
}
