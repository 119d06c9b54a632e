// A demo's dates follow today as days pass.
import json
import server/scenarios { TestClient, move_clock }
import ../main { with_server }
import ../record { Record }
import ../samples { Link, Offset, chain, sample }
import ./calls {
  add_account, add_record, dates, delete_all, demo_of, pin, put_story, reset, save, title_in, unpin,
}
import ./clock { from_today, let_days_pass }
import ./replies { dates_in, listed, refusal }
import ./setup { set_up_demo, set_up_stories }

with main

test "an invoice that's paid and pinned in a week-old demo stays paid through resets" {
  with_server(() => {
    (_, ann, demo) = set_up_demo(["dispute"])

    let_days_pass(7)
    expect dates(ann, demo, "invoice-1") == "opened 2027-01-27, due 2027-02-26, overdue"
    expect ann.get(demo).text_at("day") == "2027-03-01"
    expect ann.patch("{demo}/records/invoice-1", `{"closed_on":"2027-03-08"}`).status() == 204
    expect pin(ann, demo, "invoice-1").status() == 204
    for _ in 0..2 {
      expect dates(ann, demo, "invoice-1") == "opened 2027-01-27, due 2027-02-26, closed 2027-03-08"
      expect reset(ann, demo).text_at("day") == "2027-03-08"
    }

    let_days_pass(3)
    for _ in 0..2 {
      expect dates(ann, demo, "invoice-1") == "opened 2027-01-30, due 2027-03-01, closed 2027-03-11"
      expect dates(ann, demo, "order-1") == "opened 2027-01-15"
      expect reset(ann, demo).text_at("day") == "2027-03-11"
    }
  })
}

test "an invoice that's due in two days still is a week later" {
  with_server(() => {
    (cy, ann) = (set_up_stories(), add_account("ann", :presenter))
    due_soon = Record {
      ..sample("invoice-2"),
      parent: "order-1",
      due_on: samples.date("2024-03-12"),
    }

    expect save(cy, [due_soon]).int_at("changed") == 1
    expect put_story(cy, "dispute", ["case-1", "invoice-2"]).status() == 204
    demo = demo_of(ann, ["dispute"])

    let_days_pass(7)
    expect dates(ann, demo, "invoice-2") == "opened 2027-03-03, due 2027-03-10"
    invoices = ann.get("{demo}/records?kind=invoice")
    expect listed(invoices, "items", "due_on") == "2027-02-26 2027-03-10"
    expect listed(invoices, "items", "is_overdue") == "true false"
  })
}

test "a date reads back as it was sent on that day, and then moves with the others" {
  with_server(() => {
    (_, ann, demo) = set_up_demo(["dispute"])

    let_days_pass(7)
    added = Record {
      key: "case-9",
      parent: "invoice-1",
      title: "Call back",
      opened_on: samples.date("2027-03-08"),
      due_on: samples.date("2027-03-09"),
    }

    expect add_record(ann, demo, added).status() == 201
    expect pin(ann, demo, "case-9").status() == 204
    expect ann.patch("{demo}/records/order-1", `{"title":"50 anvils"}`).status() == 204
    for _ in 0..2 {
      expect dates(ann, demo, "case-9") == "opened 2027-03-08, due 2027-03-09"
      expect dates(ann, demo, "order-1") == "opened 2027-01-12"
      expect title_in(ann, demo, "order-1") == "50 anvils"
      expect reset(ann, demo).status() == 200
    }

    let_days_pass(12)
    expect dates(ann, demo, "case-9") == "opened 2027-03-20, due 2027-03-21"
  })
}

test "the limit of 100 years counts from today, and a date at the limit stays within it" {
  with_server(() => {
    (_, ann, demo) = set_up_demo(["dispute"])
    case = "{demo}/records/case-1"

    let_days_pass(7)
    for text in ["0000-01-01", "1927-03-07", "2127-03-10", "9999-12-31"] {
      expect refusal(ann.patch(case, json.object().text("due_on", text).finish()))
        == "422 date_too_far"
      added = Record { ..sample("order-2"), opened_on: samples.date(text) }
      expect refusal(add_record(ann, demo, added)) == "422 date_too_far"
    }

    expect ann.patch(case, `{"opened_on":"1927-03-08","due_on":"2127-03-09"}`).status() == 204
    let_days_pass(1)
    expect ann.patch(case, `{"title":"Slow"}`).status() == 204
    expect dates(ann, demo, "case-1") == "opened 1927-03-09, due 2127-03-10"
  })
}

// ## A model of a demo's dates
// It holds each date as a number of days from today, so days passing do nothing to it.

data Offsets { opened: Int, due: Int? = none, closed: Int? = none }

// Those of the dispute, in the chain's order.
const master_offsets: List<Offsets> = [
  Offsets { opened: -1_028 },
  Offsets { opened: -55 },
  Offsets { opened: -40, due: -10 },
  Offsets { opened: -2, due: 0 },
]

fn Offsets.text(self) -> Text {
  var text = "opened {from_today(@opened)}"
  if @due is some(days) { text.add(", due {from_today(days)}") }
  if @closed is some(days) { text.add(", closed {from_today(days)}") }
  is_closed = @closed is some(closed) and closed <= 0
  if @due is some(due) and due < 0 and not is_closed { text.add(", overdue") }
  text
}

type DateStep =
  | pass_hours(u8)
  | set_opened(Link, Offset)
  | set_due(Link, Offset)
  | set_closed(Link, Offset)
  | edit_notes(Link)
  | add_case_again(Offset)
  | toggle_pin(Link)
  | reset

fn send_date(presenter: TestClient, path: Str, field: Str, days: Int) {
  expect presenter.patch(path, json.object().put(field, from_today(days)).finish()).status() == 204
}

test "only an edit or a reset changes how far a date is from today" (steps: [DateStep; 24]) {
  set_time_limit(2m)
  with_server(() => {
    (_, ann, demo) = set_up_demo(["dispute"])
    paths = chain.map(key => "{demo}/records/{key}")
    var model = copy master_offsets, is_pinned = [false; 4], last_reset = from_today(0)
    for step in steps {
      match step {
        :pass_hours(hours) => move_clock(1h * Int(hours))
        :set_opened(at, days) => {
          send_date(ann, paths[at], "opened_on", days)
          model[at].opened = days
        }
        :set_due(at, days) => {
          send_date(ann, paths[at], "due_on", days)
          model[at].due = days
        }
        :set_closed(at, days) => {
          send_date(ann, paths[at], "closed_on", days)
          model[at].closed = days
        }
        :edit_notes(at) => expect ann.patch(paths[at], `{"notes":"edited"}`).status() == 204
        :add_case_again(days) => if not is_pinned[3] {
          added = Record { ..sample("case-1"), opened_on: from_today(0), due_on: from_today(days) }
          delete_all(ann, demo, ["case-1"])
          expect add_record(ann, demo, added).status() == 201
          model[3] = Offsets { opened: 0, due: days }
        }
        :toggle_pin(at) => {
          reply = if is_pinned[at] {
            unpin(ann, demo, chain[at])
          } else {
            pin(ann, demo, chain[at])
          }

          expect reply.status() == 204
          is_pinned[at] = not is_pinned[at]
        }
        :reset => {
          before = paths.map(path => ann.get(path).body)
          expect reset(ann, demo).status() == 200
          last_reset = from_today(0)
          for at, path in paths {
            if is_pinned[at..].has(true) {
              expect ann.get(path).body == before[at]
            } else {
              model[at] = master_offsets[at]
            }
          }
        }
      }

      expect ann.get(demo).text_at("day") == "{last_reset}"
      list = ann.get("{demo}/records")
      for at, path in paths {
        alone = ann.get(path)
        expect dates_in(alone) == model[at].text()
        expect list.body.contains(alone.body)
      }
    }
  })
}
