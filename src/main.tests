import json
import sql { Sql }
import server/scenarios { TestClient, anonymous, day, move_clock }
import server/test_db
import ./record { Record, Title }
import ./samples { Link, Offset, chain, sample }
import ./scenes/calls {
  add_account, admin, create_demo, dates, demo_of, in_master, keys_in, pin, put_story, reset,
  retitle, save, stale_demos, title_in,
}
import ./scenes/clock { from_today, let_days_pass }
import ./scenes/replies { dates_in, listed, refusal }
import ./scenes/setup { set_up_dispute, set_up_master, set_up_stories }
import ./scenes/stored { is_accepted }

with main

// ## Accounts

test "only an admin manages accounts, and a new token ends the last one" {
  with_server(() => {
    (ann, cy) = (add_account("ann", :presenter), add_account("cy", :curator))
    expect anonymous().post("/accounts/2/token", "").status() == 401
    for client in [ann, cy] {
      expect client.post("/accounts", `{"name":"eve","role":"admin"}`).status() == 403
      expect client.post("/accounts/2/token", "").status() == 403
    }

    expect admin().post("/accounts/2/token", "").status() == 201
    expect ann.post("/accounts/2/token", "").status() == 401
  })
}

test "the first admin has no token but the one in the setting" {
  with_server(() => {
    for client in [admin(), add_account("eve", :admin)] {
      reply = client.post("/accounts/1/token", "")
      expect reply.status() == 409 and reply.text_at("code") == "token_is_a_setting"
    }

    expect admin().get("/master").status() == 200
    expect not is_accepted("update account set token_hash = 'x' where id = 1")
  })
}

// ## The master

test "a curator saves, replaces, lists and deletes the master's records" {
  with_server(() => {
    cy = set_up_master()
    changed = Record {
      ..sample("case-2"),
      notes: "Solved",
      cents: -5,
      closed_on: samples.date("2024-03-10"),
    }

    expect save(cy, [changed, sample("order-1")]).body == `{"added":0,"changed":1,"unchanged":1}`
    expect cy.get("/master/records/case-2").body == json.encode(changed)

    first = cy.get("/master/records?kind=invoice&limit=1")
    second = cy.get("/master/records?kind=invoice&after={first.text_at("next")}")
    expect listed(first, "items", "key") == "invoice-1"
      and listed(second, "items", "key") == "invoice-2"

    expect refusal(cy.delete("/master/records/customer-bolt")) == "409 required"
    expect cy.delete("/master/records/case-2").status() == 204
    expect cy.delete("/master/records/case-2").status() == 404
    expect cy.get("/master").body == `{"day":"2024-03-10","record_count":7}`
  })
}

test "a batch with one bad record saves nothing" {
  with_server(() => {
    cy = set_up_master()
    good = Record { ..sample("order-1"), key: "order-3" }
    orphan = save(cy, [good, Record { ..sample("order-1"), parent: "customer-nobody" }])
    expect refusal(orphan) == "422 no_such_record"
      and orphan.text_at("field") == "records[1].parent"

    expect refusal(save(cy, [good, good])) == "422 repeated"
    expect refusal(save(cy, [good, Record { ..sample("case-1"), parent: "case-1" }]))
      == "422 wrong_parent"
    never_due = Record { ..sample("invoice-1"), due_on: samples.date("9999-12-31") }
    expect refusal(save(cy, [good, never_due])) == "422 date_too_far"
    expect save(cy, [good, Record { ..sample("case-1"), notes: "a\u{0}b" }]).status() == 400
    expect cy.get("/master").int_at("record_count") == 8
  })
}

test "the master's day comes before its records, and is then fixed" {
  with_server(() => {
    expect refusal(save(admin(), [sample("customer-acme")])) == "409 no_master_day"
    expect admin().put("/master", `{"day":"0001-01-01"}`).status() == 400
    expect admin().put("/master", `{"day":"2020-01-01"}`).status() == 204

    cy = set_up_master()
    expect refusal(cy.put("/master", `{"day":"2024-03-11"}`)) == "409 day_is_fixed"
    expect cy.put("/master", `{"day":"2024-03-10"}`).status() == 204
  })
}

// ## Stories

test "a presenter sees the stories, and how many records each needs" {
  with_server(() => {
    (cy, ann) = (set_up_stories(), add_account("ann", :presenter))
    expect listed(ann.get("/stories"), "items", "name") == "complaint due-soon question"
    expect ann.get("/stories/complaint").int_at("size") == 4

    expect put_story(cy, "complaint", ["order-2", "invoice-1"], "Unpaid").status() == 204
    story = ann.get("/stories/complaint")
    expect story.json_at("records") == `["invoice-1","order-2"]` and story.int_at("size") == 4
    expect story.text_at("title") == "Unpaid"
  })
}

test "a story never lists a record that isn't there" {
  with_server(() => {
    cy = set_up_stories()
    expect refusal(put_story(cy, "question", ["case-2", "case-9"])) == "422 no_such_record"
    expect refusal(put_story(cy, "question", ["case-2", "case-2"])) == "422 repeated"
    expect put_story(cy, "question", []).status() == 400

    expect refusal(cy.delete("/master/records/case-2")) == "409 in_story"
    expect cy.delete("/stories/question").status() == 204
    expect cy.get("/stories/question").status() == 404
    expect cy.delete("/master/records/case-2").status() == 204
  })
}

// ## Demos

test "a demo gets each story that fits, and counts a shared record once" {
  with_server(() => {
    (_, ann) = (set_up_stories(), add_account("ann", :presenter))
    made = create_demo(ann, ["complaint", "due-soon", "question"], 6)
    expect made.status() == 201 and made.int_at("size") == 6 and made.text_at("day") == "2027-03-01"
    expect listed(made, "stories", "status") == "included included too_large"
    expect ann.get("/demos/{made.int_at("id")}").body == made.body

    small = create_demo(ann, ["complaint", "question"], 3)
    expect listed(small, "stories", "status") == "too_large included" and small.int_at("size") == 2
    expect create_demo(ann, ["complaint"], 1).int_at("size") == 0
    expect ann.get("/demos").int_at("items.size") == 3
  })
}

test "a demo is refused if its stories or its limit make no sense" {
  with_server(() => {
    (_, ann) = (set_up_stories(), add_account("ann", :presenter))
    expect refusal(create_demo(ann, ["question", "heist"])) == "422 no_such_story"
    expect refusal(create_demo(ann, ["question", "question"])) == "422 repeated"
    expect create_demo(ann, []).status() == 400
      and create_demo(ann, ["question"], 0).status() == 400
    expect ann.get("/demos").int_at("items.size") == 0
  })
}

test "only its presenter sees or deletes a demo" {
  with_server(() => {
    (cy, ann, bo) =
      (set_up_stories(), add_account("ann", :presenter), add_account("bo", :presenter))
    demo = demo_of(ann, ["complaint"])
    for other in [bo, cy, admin()] {
      expect other.get(demo).status() == 404 and other.delete(demo).status() == 404
      expect other.get("/demos").int_at("items.size") == 0
    }

    expect ann.delete(demo).status() == 204 and ann.get(demo).status() == 404
    expect test_db.rows("select key from demo_record").is_empty()
  })
}

test "the database refuses a reference out of a demo, and a demo over its limit" {
  with_server(() => {
    (_, ann) = (set_up_stories(), add_account("ann", :presenter))
    expect demo_of(ann, ["complaint"]) == "/demos/1" and demo_of(ann, ["question"]) == "/demos/2"

    // The master and the second demo have Bolt, and the first doesn't.
    expect not is_accepted("update demo_record set parent = 'customer-bolt' where key = 'case-1'")
    expect is_accepted("update demo_record set parent = 'customer-acme' where key = 'case-1'")
    expect not is_accepted("delete from demo_record where key = 'order-1'")
    expect not is_accepted("update demo_record set key = 'order-9' where key = 'order-1'")
    expect not is_accepted("update demo_record set demo_id = 2 where key = 'case-1'")
    expect not is_accepted("""
      insert into demo_record (demo_id, key, parent, title, notes, opened_on)
      values (1, 'case-9', 'customer-bolt', 'Lost', '', '2027-03-01')
      """)
    expect not is_accepted("update demo set size_limit = 3 where id = 1")
    expect is_accepted("update demo set size_limit = 4 where id = 1")
  })
}

// ## A demo's records

test "a demo's dates are as far from today as the master's are from its day" {
  with_server(() => {
    (_, ann) = (set_up_stories(), add_account("ann", :presenter))
    demo = demo_of(ann, ["complaint", "due-soon"])
    records = ann.get("{demo}/records")
    expect listed(records, "items", "key")
      == "case-1 customer-acme invoice-1 invoice-2 order-1 order-2"
    expect listed(records, "items", "opened_on")
      == "2027-02-27 2024-05-07 2027-01-20 2027-02-24 2027-01-05 2027-02-20"

    invoices = ann.get("{demo}/records?kind=invoice")
    expect listed(invoices, "items", "due_on") == "2027-02-19 2027-03-06"
    expect listed(invoices, "items", "is_overdue") == "true false"

    // The case is due today, whichever day that is.
    expect dates(ann, demo, "case-1") == "opened 2027-02-27, due 2027-03-01"
    let_days_pass(1)
    expect dates(ann, demo, "case-1") == "opened 2027-02-28, due 2027-03-02"
  })
}

test "an edit reaches neither the master nor another demo" {
  with_server(() => {
    (cy, ann) = (set_up_stories(), add_account("ann", :presenter))
    (demo, other) = (demo_of(ann, ["complaint"]), demo_of(ann, ["complaint"]))
    untouched = ann.get("{other}/records").body
    expect ann.patch("{demo}/records/invoice-1", `{"cents":900,"due_on":null}`).status() == 204
    expect ann.delete("{demo}/records/case-1").status() == 204
    expect pin(ann, demo, "order-1").status() == 204

    edited = ann.get("{demo}/records/invoice-1")
    expect edited.int_at("cents") == 900 and not edited.contains("due_on")
    expect keys_in(ann, demo) == "customer-acme invoice-1 order-1"
    expect ann.get("{other}/records").body == untouched
    expect cy.get("/master/records/invoice-1").body == json.encode(sample("invoice-1"))
  })
}

test "an edit can't refer out of its demo, leave a record without its parent or pass the limit" {
  with_server(() => {
    (_, ann) = (set_up_stories(), add_account("ann", :presenter))
    (demo, _) = (demo_of(ann, ["complaint"], 5), demo_of(ann, ["question"]))
    case = "{demo}/records/case-1"
    expect refusal(ann.patch(case, `{"parent":"customer-bolt"}`)) == "422 no_such_record"
    expect refusal(ann.patch(case, `{"parent":null}`)) == "422 wrong_parent"
    expect refusal(ann.patch(case, `{"key":"case-7"}`)) == "422 key_is_fixed"
    expect refusal(ann.patch(case, `{"due_on":"9999-12-31"}`)) == "422 date_too_far"
    expect refusal(ann.delete("{demo}/records/invoice-1")) == "409 required"

    records = "{demo}/records"
    expect refusal(ann.post(records, json.encode(sample("case-2")))) == "422 no_such_record"
    expect refusal(ann.post(records, json.encode(sample("order-1")))) == "409 key_taken"
    expect ann.post(records, json.encode(sample("order-2"))).status() == 201
    expect refusal(ann.post(records, json.encode(sample("invoice-2")))) == "409 demo_full"
  })
}

test "a pinned record is only deleted with its demo" {
  with_server(() => {
    (_, ann) = (set_up_stories(), add_account("ann", :presenter))
    demo = demo_of(ann, ["complaint"])
    expect pin(ann, demo, "case-1").status() == 204 and pin(ann, demo, "case-2").status() == 404
    expect refusal(ann.delete("{demo}/records/case-1")) == "409 pinned"
    expect not is_accepted("delete from demo_record where key = 'case-1'")

    expect pin(ann, demo, "order-1").status() == 204
    expect keys_in(ann, demo, "?is_pinned=true") == "case-1 order-1"
    expect ann.delete("{demo}/records/case-1/pin").status() == 204
    expect ann.delete("{demo}/records/case-1").status() == 204
    expect ann.delete(demo).status() == 204 and ann.get("{demo}/records").status() == 404
  })
}

// ## Resets

test "a reset with no pins undoes every edit" {
  with_server(() => {
    (_, ann) = (set_up_stories(), add_account("ann", :presenter))
    demo = demo_of(ann, ["complaint"])
    fresh = ann.get("{demo}/records").body
    expect ann.patch("{demo}/records/order-1", `{"title":"Edited"}`).status() == 204
    expect ann.delete("{demo}/records/case-1").status() == 204
    expect ann.post("{demo}/records", json.encode(sample("order-2"))).status() == 201

    expect reset(ann, demo).int_at("size") == 4 and ann.get("{demo}/records").body == fresh
  })
}

test "a reset keeps a pinned record and what it requires, as they were left" {
  with_server(() => {
    (_, ann) = (set_up_stories(), add_account("ann", :presenter))
    demo = demo_of(ann, ["complaint"])
    expect ann.post("{demo}/records", json.encode(sample("order-2"))).status() == 201
    expect ann.patch("{demo}/records/invoice-1", `{"parent":"order-2"}`).status() == 204
    for key in ["case-1", "customer-acme", "invoice-1", "order-1", "order-2"] {
      expect ann.patch("{demo}/records/{key}", `{"notes":"edited"}`).status() == 204
    }

    expect pin(ann, demo, "invoice-1").status() == 204
    for _ in 0..2 {
      expect reset(ann, demo).int_at("size") == 5
      notes = listed(ann.get("{demo}/records"), "items", "notes")
      expect notes == ["", "edited", "edited", "", "edited"].join(" ")
      expect keys_in(ann, demo, "?is_pinned=true") == "invoice-1"
      expect ann.get("{demo}/records/invoice-1").text_at("parent") == "order-2"
    }
  })
}

test "a later reset moves kept and fresh records together, even if it's asked not to" {
  with_server(() => {
    (_, ann) = (set_up_stories(), add_account("ann", :presenter))
    demo = demo_of(ann, ["complaint"])
    expect ann.patch("{demo}/records/invoice-1", `{"closed_on":"2027-02-25"}`).status() == 204
    expect pin(ann, demo, "invoice-1").status() == 204

    let_days_pass(10)
    expect ann.post("{demo}/reset?keep_dates=true", "").text_at("day") == "2027-03-11"
    opened = listed(ann.get("{demo}/records"), "items", "opened_on")
    expect opened == "2027-03-09 2024-05-17 2027-01-30 2027-01-15"
    invoice = ann.get("{demo}/records/invoice-1")
    expect invoice.text_at("due_on") == "2027-03-01"
      and invoice.text_at("closed_on") == "2027-03-07"
  })
}

test "pins can crowd a story out whole, and it returns once there's room" {
  with_server(() => {
    (_, ann) = (set_up_stories(), add_account("ann", :presenter))
    demo = demo_of(ann, ["complaint", "question"], 4)
    expect ann.delete("{demo}/records/case-1").status() == 204
    expect ann.post("{demo}/records", json.encode(sample("customer-bolt"))).status() == 201
    expect pin(ann, demo, "customer-bolt").status() == 204

    expect listed(reset(ann, demo), "stories", "status") == "too_large included"
    expect keys_in(ann, demo) == "case-2 customer-bolt"

    expect ann.delete("{demo}/records/customer-bolt/pin").status() == 204
    expect listed(reset(ann, demo), "stories", "status") == "included too_large"
  })
}

test "a reset leaves a story out while it keeps the presenter's own record in the wrong place" {
  with_server(() => {
    (cy, ann) = (set_up_stories(), add_account("ann", :presenter))
    demo = demo_of(ann, ["complaint", "question"])
    own = Record { ..sample("case-2"), parent: "order-1", title: "Ann's own" }
    expect ann.delete("{demo}/records/case-2").status() == 204
    expect ann.post("{demo}/records", json.encode(own)).status() == 201
    expect pin(ann, demo, "case-2").status() == 204

    expect listed(reset(ann, demo), "stories", "status") == "included key_taken"
    expect keys_in(ann, demo) == "case-1 case-2 customer-acme invoice-1 order-1"
    expect retitle(cy, "customer-bolt").status() == 200 and stale_demos(cy) == ""

    expect save(cy, [Record { ..sample("case-2"), parent: "order-1" }]).status() == 200
    expect listed(reset(ann, demo), "stories", "status") == "included included"
    expect title_in(ann, demo, "case-2") == "Ann's own"
  })
}

test "a demo remembers what each included story needed at its last reset" {
  with_server(() => {
    (cy, ann) = (set_up_stories(), add_account("ann", :presenter))
    demo = demo_of(ann, ["question", "complaint"], 3)
    needs: Sql =
      "select array(select unnest(needed) order by 1)::text from demo_story order by position"
    expect put_story(cy, "question", ["order-2"]).status() == 204
    expect test_db.rows(needs) == [[`{case-2,customer-bolt}`], [`{}`]]
    expect reset(ann, demo).status() == 200
    expect test_db.rows(needs) == [[`{customer-acme,order-2}`], [`{}`]]
  })
}

test "a pinned record outlasts its story and its original" {
  with_server(() => {
    (cy, ann) = (set_up_stories(), add_account("ann", :presenter))
    demo = demo_of(ann, ["complaint", "question"])
    expect pin(ann, demo, "invoice-1").status() == 204
    for path in ["/stories/complaint", "/master/records/case-1", "/master/records/invoice-1"] {
      expect cy.delete(path).status() == 204
    }

    expect listed(reset(ann, demo), "stories", "status") == "deleted included"
    expect keys_in(ann, demo) == "case-2 customer-acme customer-bolt invoice-1 order-1"
  })
}

// ## Days passing

test "an invoice that's paid and pinned in a week-old demo stays paid through resets" {
  with_server(() => {
    (_, ann) = (set_up_dispute(), add_account("ann", :presenter))
    demo = demo_of(ann, ["dispute"])

    let_days_pass(7)
    expect dates(ann, demo, "invoice-1") == "opened 2027-01-27, due 2027-02-26, overdue"
    expect ann.get(demo).text_at("day") == "2027-03-01"
    expect ann.patch("{demo}/records/invoice-1", `{"closed_on":"2027-03-08"}`).status() == 204
    expect pin(ann, demo, "invoice-1").status() == 204
    for _ in 0..2 {
      expect dates(ann, demo, "invoice-1") == "opened 2027-01-27, due 2027-02-26, closed 2027-03-08"
      expect reset(ann, demo).text_at("day") == "2027-03-08"
    }

    let_days_pass(3)
    for _ in 0..2 {
      expect dates(ann, demo, "invoice-1") == "opened 2027-01-30, due 2027-03-01, closed 2027-03-11"
      expect dates(ann, demo, "order-1") == "opened 2027-01-15"
      expect reset(ann, demo).text_at("day") == "2027-03-11"
    }
  })
}

test "an invoice that's due in two days still is a week later" {
  with_server(() => {
    (cy, ann) = (set_up_dispute(), add_account("ann", :presenter))
    due_soon = Record {
      ..sample("invoice-2"),
      parent: "order-1",
      due_on: samples.date("2024-03-12"),
    }

    expect save(cy, [due_soon]).int_at("added") == 1
    expect put_story(cy, "dispute", ["case-1", "invoice-2"]).status() == 204
    demo = demo_of(ann, ["dispute"])

    let_days_pass(7)
    expect dates(ann, demo, "invoice-2") == "opened 2027-03-03, due 2027-03-10"
    invoices = ann.get("{demo}/records?kind=invoice")
    expect listed(invoices, "items", "due_on") == "2027-02-26 2027-03-10"
    expect listed(invoices, "items", "is_overdue") == "true false"
  })
}

test "a date reads back as it was sent on that day, and then moves with the others" {
  with_server(() => {
    (_, ann) = (set_up_dispute(), add_account("ann", :presenter))
    demo = demo_of(ann, ["dispute"])

    let_days_pass(7)
    added = Record {
      key: "case-9",
      parent: "invoice-1",
      title: "Call back",
      opened_on: samples.date("2027-03-08"),
      due_on: samples.date("2027-03-09"),
    }

    expect ann.post("{demo}/records", json.encode(added)).status() == 201
    expect pin(ann, demo, "case-9").status() == 204
    expect ann.patch("{demo}/records/order-1", `{"title":"50 anvils"}`).status() == 204
    for _ in 0..2 {
      expect dates(ann, demo, "case-9") == "opened 2027-03-08, due 2027-03-09"
      expect dates(ann, demo, "order-1") == "opened 2027-01-12"
      expect ann.get("{demo}/records/order-1").text_at("title") == "50 anvils"
      expect reset(ann, demo).status() == 200
    }

    let_days_pass(12)
    expect dates(ann, demo, "case-9") == "opened 2027-03-20, due 2027-03-21"
  })
}

test "the limit of 100 years counts from today, and a date at the limit stays within it" {
  with_server(() => {
    (_, ann) = (set_up_dispute(), add_account("ann", :presenter))
    demo = demo_of(ann, ["dispute"])
    case = "{demo}/records/case-1"

    let_days_pass(7)
    for text in ["0000-01-01", "1927-03-07", "2127-03-10", "9999-12-31"] {
      expect refusal(ann.patch(case, json.object().text("due_on", text).finish()))
        == "422 date_too_far"
      added = Record { ..sample("order-2"), opened_on: samples.date(text) }
      expect refusal(ann.post("{demo}/records", json.encode(added))) == "422 date_too_far"
    }

    expect ann.patch(case, `{"opened_on":"1927-03-08","due_on":"2127-03-09"}`).status() == 204
    let_days_pass(1)
    expect ann.patch(case, `{"title":"Slow"}`).status() == 204
    expect dates(ann, demo, "case-1") == "opened 1927-03-09, due 2127-03-10"
  })
}

// ## A model of a demo's dates
// It holds each date as a number of days from today, so days passing do nothing to it.

data Offsets { opened: Int, due: Int? = none, closed: Int? = none }

// Those of the dispute, in the chain's order.
const master_offsets: List<Offsets> = [
  Offsets { opened: -1_028 },
  Offsets { opened: -55 },
  Offsets { opened: -40, due: -10 },
  Offsets { opened: -2 },
]

fn Offsets.text(self) -> Text {
  var text = "opened {from_today(@opened)}"
  if @due is some(days) { text.add(", due {from_today(days)}") }
  if @closed is some(days) { text.add(", closed {from_today(days)}") }
  is_closed = @closed is some(closed) and closed <= 0
  if @due is some(due) and due < 0 and not is_closed { text.add(", overdue") }
  text
}

type DateStep =
  | pass_hours(u8)
  | set_opened(Link, Offset)
  | set_due(Link, Offset)
  | set_closed(Link, Offset)
  | edit_notes(Link)
  | add_case_again(Offset)
  | toggle_pin(Link)
  | reset

fn send_date(presenter: TestClient, path: Str, field: Str, days: Int) {
  expect presenter.patch(path, json.object().put(field, from_today(days)).finish()).status() == 204
}

test "only an edit or a reset changes how far a date is from today" (steps: [DateStep; 24]) {
  set_time_limit(2m)
  with_server(() => {
    (_, ann) = (set_up_dispute(), add_account("ann", :presenter))
    demo = demo_of(ann, ["dispute"])
    paths = chain.map(key => "{demo}/records/{key}")
    var model = copy master_offsets, is_pinned = [false; 4], last_reset = from_today(0)
    for step in steps {
      match step {
        :pass_hours(hours) => move_clock(1h * Int(hours))
        :set_opened(at, days) => {
          send_date(ann, paths[at], "opened_on", days)
          model[at].opened = days
        }
        :set_due(at, days) => {
          send_date(ann, paths[at], "due_on", days)
          model[at].due = days
        }
        :set_closed(at, days) => {
          send_date(ann, paths[at], "closed_on", days)
          model[at].closed = days
        }
        :edit_notes(at) => expect ann.patch(paths[at], `{"notes":"edited"}`).status() == 204
        :add_case_again(days) => if not is_pinned[3] {
          added = Record { ..sample("case-1"), opened_on: from_today(0), due_on: from_today(days) }
          expect ann.delete(paths[3]).status() == 204
          expect ann.post("{demo}/records", json.encode(added)).status() == 201
          model[3] = Offsets { opened: 0, due: days }
        }
        :toggle_pin(at) => {
          reply = if is_pinned[at] {
            ann.delete("{paths[at]}/pin")
          } else {
            pin(ann, demo, chain[at])
          }

          expect reply.status() == 204
          is_pinned[at] = not is_pinned[at]
        }
        :reset => {
          before = paths.map(path => ann.get(path).body)
          expect reset(ann, demo).status() == 200
          last_reset = from_today(0)
          for at, path in paths {
            if is_pinned[at..].has(true) {
              expect ann.get(path).body == before[at]
            } else {
              model[at] = master_offsets[at]
            }
          }
        }
      }

      expect ann.get(demo).text_at("day") == "{last_reset}"
      list = ann.get("{demo}/records")
      for at, path in paths {
        alone = ann.get(path)
        expect dates_in(alone) == model[at].text()
        expect list.body.contains(alone.body)
      }
    }
  })
}

// ## Stale demos

test "a demo is stale once a record that its story needs has changed, until it's reset" {
  with_server(() => {
    (cy, ann, bo) =
      (set_up_stories(), add_account("ann", :presenter), add_account("bo", :presenter))
    (first, second) = (demo_of(ann, ["due-soon", "complaint"]), demo_of(bo, ["complaint"]))
    _ = demo_of(bo, ["complaint", "question"], 2)  // This one leaves the complaint out.
    expect stale_demos(cy) == "" and ann.get("/stale-demos").status() == 403

    // The complaint is three references away from its customer.
    expect retitle(cy, "customer-acme").status() == 200
    expect stale_demos(cy) == `1["due-soon","complaint"] 2["complaint"]`
    expect stale_demos(cy, "?story=due-soon") == `1["due-soon","complaint"]`
    expect listed(cy.get("/stale-demos"), "items", "presenter") == "ann bo"
    page = cy.get("/stale-demos?limit=1")
    expect stale_demos(cy, "?after={page.text_at("next")}") == `2["complaint"]`
    expect ann.get("{first}/records/customer-acme").text_at("title") == "About customer-acme"

    expect reset(ann, first).status() == 200 and bo.delete(second).status() == 204
    expect ann.get("{first}/records/customer-acme").text_at("title") == "Retitled"
    expect stale_demos(cy) == ""
  })
}

test "a change that wouldn't show in a copy leaves a demo fresh" {
  with_server(() => {
    (cy, ann) = (set_up_stories(), add_account("ann", :presenter))
    _ = demo_of(ann, ["complaint"])
    expect save(cy, samples.master_records()).int_at("unchanged") == 8
    expect retitle(cy, "order-2").int_at("changed") == 1
    expect save(cy, [Record { ..sample("case-1"), key: "case-3" }]).int_at("added") == 1
    expect put_story(cy, "complaint", ["order-1", "case-1"], "Another title").status() == 204
    expect stale_demos(cy) == ""
  })
}

test "a story changes when it gains or loses records, or is deleted" {
  with_server(() => {
    (cy, ann) = (set_up_stories(), add_account("ann", :presenter))
    demo = demo_of(ann, ["complaint", "due-soon", "question"])
    expect put_story(cy, "due-soon", ["order-2"]).status() == 204
    expect stale_demos(cy) == `1["due-soon"]`
    expect save(cy, [Record { ..sample("invoice-1"), parent: "order-2" }]).status() == 200
    expect stale_demos(cy) == `1["complaint","due-soon"]`

    expect reset(ann, demo).status() == 200 and cy.delete("/stories/question").status() == 204
    expect stale_demos(cy) == `1["question"]`
    expect put_story(cy, "question", ["customer-bolt"]).status() == 204
    expect stale_demos(cy) == `1["question"]`
  })
}

test "a presenter is shown which of a demo's stories are stale" {
  with_server(() => {
    (cy, ann) = (set_up_stories(), add_account("ann", :presenter))
    made = create_demo(ann, ["complaint", "due-soon", "question"], 6)
    expect listed(made, "stories", "is_stale") == "false false false"

    // The question changes too, but it was left out.
    demo = "/demos/{made.int_at("id")}"
    expect retitle(cy, "order-2").status() == 200 and retitle(cy, "case-2").status() == 200
    expect listed(ann.get(demo), "stories", "is_stale") == "false true false"
    expect cy.delete("/stories/complaint").status() == 204
    expect listed(ann.get(demo), "stories", "is_stale") == "true true false"

    expect pin(ann, demo, "order-2").status() == 204
    expect listed(reset(ann, demo), "stories", "is_stale") == "false true false"
    expect stale_demos(cy) == `1["due-soon"]`
  })
}

// ## Old copies

test "a demo stays stale until a reset no longer keeps its old copy" {
  with_server(() => {
    (cy, ann) = (set_up_dispute(), add_account("ann", :presenter))
    demo = demo_of(ann, ["dispute"])
    expect pin(ann, demo, "case-1").status() == 204
    expect retitle(cy, "customer-acme", "Acme Ltd").int_at("changed") == 1
    for _ in 0..2 {
      expect reset(ann, demo).status() == 200
      expect title_in(ann, demo, "customer-acme") == "Acme Tools"
      expect stale_demos(cy) == `1["dispute"]`
        and stale_demos(cy, "?story=dispute") == `1["dispute"]`
    }

    expect ann.delete("{demo}/records/case-1/pin").status() == 204
    expect stale_demos(cy) == `1["dispute"]`
    expect reset(ann, demo).status() == 200
    expect title_in(ann, demo, "customer-acme") == "Acme Ltd" and stale_demos(cy) == ""
  })
}

test "a kept copy isn't old if its original hasn't changed, even once it's edited" {
  with_server(() => {
    (cy, ann) = (set_up_dispute(), add_account("ann", :presenter))
    demo = demo_of(ann, ["dispute"])
    expect pin(ann, demo, "order-1").status() == 204
    changes = [Record { ..in_master(cy, "case-1"), title: "Retitled" }, in_master(cy, "order-1")]
    expect save(cy, changes).body == `{"added":0,"changed":1,"unchanged":1}`
    expect stale_demos(cy) == `1["dispute"]`

    expect reset(ann, demo).status() == 200
    expect title_in(ann, demo, "case-1") == "Retitled" and stale_demos(cy) == ""
    expect ann.patch("{demo}/records/order-1", `{"title":"Edited"}`).status() == 204
    expect reset(ann, demo).status() == 200 and stale_demos(cy) == ""
  })
}

test "a demo is stale if a fresh record doesn't have the master's gap from an old copy" {
  with_server(() => {
    (cy, ann) = (set_up_dispute(), add_account("ann", :presenter))
    demo = demo_of(ann, ["dispute"])
    expect pin(ann, demo, "order-1").status() == 204
    expect save(cy, [
      Record { ..in_master(cy, "order-1"), opened_on: samples.date("2023-11-01") },
      Record {
        ..in_master(cy, "invoice-1"),
        opened_on: samples.date("2023-11-16"),
        due_on: samples.date("2023-12-16"),
      },
    ]).int_at("changed") == 2

    expect reset(ann, demo).text_at("day") == "2027-03-01"
    expect dates(ann, demo, "order-1") == "opened 2027-01-05"
    expect dates(ann, demo, "invoice-1") == "opened 2026-11-06, due 2026-12-06, overdue"
    expect stale_demos(cy) == `1["dispute"]`
  })
}

test "an old copy that no included story needs doesn't make a demo stale" {
  with_server(() => {
    (cy, ann) = (set_up_dispute(), add_account("ann", :presenter))
    demo = demo_of(ann, ["dispute"])
    expect pin(ann, demo, "order-1").status() == 204
    expect retitle(cy, "order-1").status() == 200 and cy.delete("/stories/dispute").status() == 204
    expect stale_demos(cy) == `1["dispute"]`

    expect listed(reset(ann, demo), "stories", "status") == "deleted"
    expect keys_in(ann, demo) == "customer-acme order-1"
    expect title_in(ann, demo, "order-1") == "40 anvils" and stale_demos(cy) == ""
  })
}

test "a copy that's changed back or added again is old, for just the stories that need it" {
  with_server(() => {
    (cy, ann) = (set_up_stories(), add_account("ann", :presenter))
    demo = demo_of(ann, ["complaint", "due-soon", "question"])
    expect pin(ann, demo, "invoice-1").status() == 204 and pin(ann, demo, "case-2").status() == 204
    expect retitle(cy, "order-1").status() == 200 and save(cy, [sample("order-1")]).status() == 200
    expect reset(ann, demo).status() == 200 and stale_demos(cy) == `1["complaint"]`

    for path in ["/stories/question", "/master/records/case-2"] {
      expect cy.delete(path).status() == 204
    }

    expect reset(ann, demo).status() == 200 and stale_demos(cy) == `1["complaint"]`
    expect save(cy, [sample("case-2")]).int_at("added") == 1
    expect put_story(cy, "question", ["case-2"]).status() == 204
    expect reset(ann, demo).status() == 200 and stale_demos(cy) == `1["complaint","question"]`
  })
}

test "a presenter's own record is no copy, even in the place of an old one" {
  with_server(() => {
    (cy, ann) = (set_up_dispute(), add_account("ann", :presenter))
    demo = demo_of(ann, ["dispute"])
    expect retitle(cy, "case-1").int_at("changed") == 1
    expect ann.delete("{demo}/records/case-1").status() == 204
    expect ann.post("{demo}/records", json.encode(sample("case-1"))).status() == 201
    expect pin(ann, demo, "case-1").status() == 204
    titles: List<Title> = ["One", "Two"]
    for title in titles {
      expect retitle(cy, "case-1", title).int_at("changed") == 1
      expect reset(ann, demo).status() == 200 and stale_demos(cy) == ""
    }
  })
}

// ## A model of the stale list
// The demo and each story hold the start of the chain, so a size says which records they have.

const story_names: List<Text> = ["first", "second"]
type StoryIndex = Int where 0 <= it < 2

type Origin = fresh_copy | old_copy | added
data ModelRecord { origin: Origin, is_pinned: Bool = false }
data ModelStory { size: Int?, is_included: Bool = false, is_listed: Bool = false }
data StaleModel { limit: Int, stories: List<ModelStory>, records: List<ModelRecord> = [] }

fn ModelStory.needs(self, at: Int) -> Bool { @size is some(size) and at < size }

fn ModelStory.set_size(edit self, size: Int?) {
  if size != @size and @is_included { @is_listed = true }
  @size = size
}

fn StaleModel.change_original(edit self, at: Int) {
  if at < @records.size and @records[at].origin == :fresh_copy { @records[at].origin = :old_copy }
  for edit story in @stories {
    if story.is_included and story.needs(at) { story.is_listed = true }
  }
}

fn StaleModel.reset(edit self) {
  while @records.last() is some(last) and not last.is_pinned { _ = @records.pop() }
  first_old = @records.find_where(each => each.origin == :old_copy)
  for edit story in @stories {
    story.is_included = story.size is some(size) and size <= @limit
    story.is_listed = story.is_included and first_old is some(at) and story.needs(at)
    while story.is_included and story.needs(@records.size) {
      @records.push(ModelRecord { origin: :fresh_copy })
    }
  }
}

fn StaleModel.stale_demos(self) -> Text {
  names = story_names.filter(name => story_names.find(name) is some(at) and @stories[at].is_listed)
  if names.is_empty() { "" } else { "1{json.encode(names)}" }
}

type StaleStep =
  | save_original(Link, Bool)  // It has one of two titles, so it may be unchanged or changed back.
  | recreate_originals(Link)   // This one and those after it are deleted, and added again.
  | save_story(StoryIndex, Link)
  | delete_story(StoryIndex)
  | edit_record(Link)
  | toggle_pin(Link)
  | delete_last
  | add_next
  | replace_last

type ModelLimit = Int where 3 <= it <= 4

fn put_chain_story(curator: TestClient, story: Int, size: Int) {
  expect put_story(curator, story_names[story], [chain[size - 1]]).status() == 204
}

fn take_step(cy: TestClient, ann: TestClient, demo: Str, edit model: StaleModel, step: StaleStep) {
  match step {
    :save_original(at, is_retitled) => {
      before = in_master(cy, chain[at])
      after = Record {
        ..before,
        title: if is_retitled { "Retitled" } else { sample(chain[at]).title },
      }

      expect save(cy, [after]).status() == 200
      if after != before { model.change_original(at) }
    }
    :recreate_originals(from) => {
      originals = chain[from..].map(key => in_master(cy, key))
      for at, story in model.stories {
        if story.needs(from) {
          expect cy.delete("/stories/{story_names[at]}").status() == 204
        }
      }

      for each in reverse originals {
        expect cy.delete("/master/records/{each.key}").status() == 204
      }

      expect save(cy, originals).int_at("added") == originals.size
      for at, story in model.stories {
        if story.size is some(size) { put_chain_story(cy, at, size) }
      }

      for at in from..chain.size { model.change_original(at) }
    }
    :save_story(story, last) => {
      put_chain_story(cy, story, last + 1)
      model.stories[story].set_size(last + 1)
    }
    :delete_story(story) => if model.stories[story].size is not none {
      expect cy.delete("/stories/{story_names[story]}").status() == 204
      model.stories[story].set_size(none)
    }
    :edit_record(at) => if at < model.records.size {
      expect ann.patch("{demo}/records/{chain[at]}", `{"title":"Retitled"}`).status() == 204
    }
    :toggle_pin(at) => if at < model.records.size {
      (path, was_pinned) = ("{demo}/records/{chain[at]}/pin", model.records[at].is_pinned)
      expect (if was_pinned { ann.delete(path) } else { ann.put(path, "") }).status() == 204
      model.records[at].is_pinned = not was_pinned
    }
    :delete_last => if model.records.last() is some(last) and not last.is_pinned {
      expect ann.delete("{demo}/records/{chain[model.records.size - 1]}").status() == 204
      _ = model.records.pop()
    }
    :add_next => if model.records.size < model.limit {
      added = sample(chain[model.records.size])
      expect ann.post("{demo}/records", json.encode(added)).status() == 201
      model.records.push(ModelRecord { origin: :added })
    }
    :replace_last => for each in [StaleStep.delete_last, :add_next] {
      take_step(cy, ann, demo, edit model, each)
    }
  }
}

// Each step says whether a reset follows it.
test "the stale list agrees with a model" (limit: ModelLimit, steps: [(StaleStep, Bool); 40]) {
  set_time_limit(2m)
  with_server(() => {
    (cy, ann) = (set_up_master(), add_account("ann", :presenter))

    // Without these, nothing outside the chain refers to a record in it.
    for key in ["invoice-2", "order-2"] {
      expect cy.delete("/master/records/{key}").status() == 204
    }

    put_chain_story(cy, 0, 4)
    put_chain_story(cy, 1, 2)
    demo = demo_of(ann, ["first", "second"], limit)
    var model = StaleModel { limit, stories: [ModelStory { size: 4 }, ModelStory { size: 2 }] }
    model.reset()
    for (step, is_reset) in steps {
      take_step(cy, ann, demo, edit model, step)
      expect stale_demos(cy) == model.stale_demos()
      if is_reset {
        model.reset()
        expect reset(ann, demo).int_at("size") == model.records.size
        expect stale_demos(cy) == model.stale_demos()
      }
    }
  })
}
