// A presenter makes and deletes demos, and edits their records.
import json
import server/test_db
import ../main { with_server }
import ../record { Record }
import ../samples { sample }
import ./calls {
  add_account, add_record, admin, create_demo, dates, delete_all, demo_of, keys_in, pin, unpin,
}
import ./clock { let_days_pass }
import ./replies { listed, refusal, statuses_in }
import ./setup { set_up_demo, set_up_stories }
import ./stored { is_accepted }

with main

// ## Demos

test "a demo gets each story that fits, and counts a shared record once" {
  with_server(() => {
    (_, ann) = (set_up_stories(), add_account("ann", :presenter))
    made = create_demo(ann, ["dispute", "soon", "question"], 6)
    expect made.status() == 201 and made.int_at("size") == 6 and made.text_at("day") == "2027-03-01"
    expect statuses_in(made) == "included included too_large"
    expect ann.get("/demos/{made.int_at("id")}").body == made.body

    small = create_demo(ann, ["dispute", "question"], 3)
    expect statuses_in(small) == "too_large included" and small.int_at("size") == 2
    expect create_demo(ann, ["dispute"], 1).int_at("size") == 0
    expect ann.get("/demos").int_at("items.size") == 3
  })
}

test "a demo is refused if its stories or its limit make no sense" {
  with_server(() => {
    (_, ann) = (set_up_stories(), add_account("ann", :presenter))
    expect refusal(create_demo(ann, ["question", "heist"])) == "422 no_such_story"
    expect refusal(create_demo(ann, ["question", "question"])) == "422 repeated"
    expect create_demo(ann, []).status() == 400
      and create_demo(ann, ["question"], 0).status() == 400
    expect ann.get("/demos").int_at("items.size") == 0
  })
}

test "a presenter's quota is checked after repeated stories, and before missing ones" {
  with_server(() => {
    (_, ann, demo) = set_up_demo(["dispute", "soon", "bolt"], 10)
    for _ in 0..99 { expect create_demo(ann, ["bolt"]).status() == 201 }
    expect refusal(create_demo(ann, ["heist", "heist"])) == "422 repeated"
    expect refusal(create_demo(ann, ["heist"])) == "409 over_quota"

    expect ann.delete(demo).status() == 204
    expect refusal(create_demo(ann, ["heist"])) == "422 no_such_story"
    expect create_demo(ann, ["bolt"]).status() == 201
  })
}

test "only its presenter sees or deletes a demo" {
  with_server(() => {
    (cy, ann, bo) =
      (set_up_stories(), add_account("ann", :presenter), add_account("bo", :presenter))
    demo = demo_of(ann, ["dispute"])
    for other in [bo, cy, admin()] {
      expect other.get(demo).status() == 404 and other.delete(demo).status() == 404
      expect other.get("/demos").int_at("items.size") == 0
    }

    expect ann.delete(demo).status() == 204 and ann.get(demo).status() == 404
    expect test_db.rows("select key from demo_record").is_empty()
  })
}

test "the database refuses a reference out of a demo, and a demo over its limit" {
  with_server(() => {
    (_, ann) = (set_up_stories(), add_account("ann", :presenter))
    expect demo_of(ann, ["dispute"]) == "/demos/1" and demo_of(ann, ["question"]) == "/demos/2"

    // The master and the second demo have Bolt, and the first doesn't.
    expect not is_accepted("update demo_record set parent = 'customer-bolt' where key = 'case-1'")
    expect is_accepted("update demo_record set parent = 'customer-acme' where key = 'case-1'")
    expect not is_accepted("delete from demo_record where key = 'order-1'")
    expect not is_accepted("update demo_record set key = 'order-9' where key = 'order-1'")
    expect not is_accepted("update demo_record set demo_id = 2 where key = 'case-1'")
    expect not is_accepted("""
      insert into demo_record (demo_id, key, parent, title, notes, opened_on)
      values (1, 'case-9', 'customer-bolt', 'Lost', '', '2027-03-01')
      """)
    expect not is_accepted("update demo set size_limit = 3 where id = 1")
    expect is_accepted("update demo set size_limit = 4 where id = 1")
  })
}

// ## A demo's records

test "a demo's dates are as far from today as the master's are from its day" {
  with_server(() => {
    (_, ann, demo) = set_up_demo(["dispute", "soon"])
    records = ann.get("{demo}/records")
    expect listed(records, "items", "key")
      == "case-1 customer-acme invoice-1 invoice-2 order-1 order-2"
    expect listed(records, "items", "opened_on")
      == "2027-02-27 2024-05-07 2027-01-20 2027-02-24 2027-01-05 2027-02-20"

    invoices = ann.get("{demo}/records?kind=invoice")
    expect listed(invoices, "items", "due_on") == "2027-02-19 2027-03-06"
    expect listed(invoices, "items", "is_overdue") == "true false"

    // The case is due today, whichever day that is.
    expect dates(ann, demo, "case-1") == "opened 2027-02-27, due 2027-03-01"
    let_days_pass(1)
    expect dates(ann, demo, "case-1") == "opened 2027-02-28, due 2027-03-02"
  })
}

test "an edit reaches neither the master nor another demo" {
  with_server(() => {
    (cy, ann) = (set_up_stories(), add_account("ann", :presenter))
    (demo, other) = (demo_of(ann, ["dispute"]), demo_of(ann, ["dispute"]))
    untouched = ann.get("{other}/records").body
    expect ann.patch("{demo}/records/invoice-1", `{"cents":900,"due_on":null}`).status() == 204
    delete_all(ann, demo, ["case-1"])
    expect pin(ann, demo, "order-1").status() == 204

    edited = ann.get("{demo}/records/invoice-1")
    expect edited.int_at("cents") == 900 and not edited.contains("due_on")
    expect keys_in(ann, demo) == "customer-acme invoice-1 order-1"
    expect ann.get("{other}/records").body == untouched
    expect cy.get("/master/records/invoice-1").body == json.encode(sample("invoice-1"))
  })
}

test "an edit can't refer out of its demo, leave a record without its parent or pass the limit" {
  with_server(() => {
    (_, ann) = (set_up_stories(), add_account("ann", :presenter))
    (demo, _) = (demo_of(ann, ["dispute"], 5), demo_of(ann, ["question"]))
    case = "{demo}/records/case-1"
    expect refusal(ann.patch(case, `{"parent":"customer-bolt"}`)) == "422 no_such_record"
    expect refusal(ann.patch(case, `{"parent":null}`)) == "422 wrong_parent"
    expect refusal(ann.patch(case, `{"key":"case-7"}`)) == "422 key_is_fixed"
    expect refusal(ann.patch(case, `{"due_on":"9999-12-31"}`)) == "422 date_too_far"
    expect refusal(ann.delete("{demo}/records/invoice-1")) == "409 required"

    expect refusal(add_record(ann, demo, sample("case-2"))) == "422 no_such_record"
    expect refusal(add_record(ann, demo, sample("order-1"))) == "409 key_taken"
    expect add_record(ann, demo, sample("order-2")).status() == 201
    expect refusal(add_record(ann, demo, sample("invoice-2"))) == "409 demo_full"
  })
}

test "a pinned record is only deleted with its demo" {
  with_server(() => {
    (_, ann, demo) = set_up_demo(["dispute"])
    expect pin(ann, demo, "case-1").status() == 204 and pin(ann, demo, "case-2").status() == 404
    expect refusal(ann.delete("{demo}/records/case-1")) == "409 pinned"
    expect not is_accepted("delete from demo_record where key = 'case-1'")

    expect pin(ann, demo, "order-1").status() == 204
    expect keys_in(ann, demo, "?is_pinned=true") == "case-1 order-1"
    expect unpin(ann, demo, "case-1").status() == 204
    delete_all(ann, demo, ["case-1"])
    expect ann.delete(demo).status() == 204 and ann.get("{demo}/records").status() == 404
  })
}

test "a new record's parent is checked before its key, and its key before the limit" {
  with_server(() => {
    (_, ann, demo) = set_up_demo(["dispute", "soon", "bolt"], 10)
    expect ann.patch(demo, `{"size_limit":7}`).status() == 200
    order = sample("order-1")
    expect refusal(add_record(ann, demo, Record { ..order, parent: "customer-nobody" }))
      == "422 no_such_record"
    expect refusal(add_record(ann, demo, order)) == "409 key_taken"
    expect refusal(add_record(ann, demo, Record { ..order, key: "order-9" })) == "409 demo_full"
  })
}

test "pinning or unpinning twice does no harm, and records are listed by kind and pin" {
  with_server(() => {
    (_, ann, demo) = set_up_demo(["dispute", "soon", "bolt"], 10)
    for _ in 0..2 { expect pin(ann, demo, "invoice-1").status() == 204 }
    expect unpin(ann, demo, "invoice-2").status() == 204
    expect unpin(ann, demo, "invoice-9").status() == 404

    expect keys_in(ann, demo, "?kind=invoice&is_pinned=false") == "invoice-2"
    expect keys_in(ann, demo, "?kind=invoice&is_pinned=true") == "invoice-1"
    expect keys_in(ann, demo, "?kind=support_case") == "case-1"
    expect ann.get("{demo}/records?kind=case").status() == 400
  })
}
