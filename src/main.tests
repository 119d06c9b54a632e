import json
import sql { Sql }
import server/scenarios { anonymous, day }
import server/test_db
import ./record { Record }
import ./samples { sample }
import ./scenes/calls {
  add_account, admin, create_demo, dates, demo_of, keys_in, pin, put_story, reset, retitle, save,
  stale_demos, title_in,
}
import ./scenes/clock { let_days_pass }
import ./scenes/replies { listed, refusal }
import ./scenes/setup { set_up_master, set_up_stories }
import ./scenes/stored { is_accepted }

with main

// ## Accounts

test "only an admin manages accounts, and a new token ends the last one" {
  with_server(() => {
    (ann, cy) = (add_account("ann", :presenter), add_account("cy", :curator))
    expect anonymous().post("/accounts/2/token", "").status() == 401
    for client in [ann, cy] {
      expect client.post("/accounts", `{"name":"eve","role":"admin"}`).status() == 403
      expect client.post("/accounts/2/token", "").status() == 403
    }

    expect admin().post("/accounts/2/token", "").status() == 201
    expect ann.post("/accounts/2/token", "").status() == 401
  })
}

test "the first admin has no token but the one in the setting" {
  with_server(() => {
    for client in [admin(), add_account("eve", :admin)] {
      reply = client.post("/accounts/1/token", "")
      expect reply.status() == 409 and reply.text_at("code") == "token_is_a_setting"
    }

    expect admin().get("/master").status() == 200
    expect not is_accepted("update account set token_hash = 'x' where id = 1")
  })
}

// ## The master

test "a curator saves, replaces, lists and deletes the master's records" {
  with_server(() => {
    cy = set_up_master()
    changed = Record {
      ..sample("case-2"),
      notes: "Solved",
      cents: -5,
      closed_on: samples.date("2024-03-10"),
    }

    expect save(cy, [changed, sample("order-1")]).body == `{"added":0,"changed":1,"unchanged":1}`
    expect cy.get("/master/records/case-2").body == json.encode(changed)

    first = cy.get("/master/records?kind=invoice&limit=1")
    second = cy.get("/master/records?kind=invoice&after={first.text_at("next")}")
    expect listed(first, "items", "key") == "invoice-1"
      and listed(second, "items", "key") == "invoice-2"

    expect refusal(cy.delete("/master/records/customer-bolt")) == "409 required"
    expect cy.delete("/master/records/case-2").status() == 204
    expect cy.delete("/master/records/case-2").status() == 404
    expect cy.get("/master").body == `{"day":"2024-03-10","record_count":7}`
  })
}

test "a batch with one bad record saves nothing" {
  with_server(() => {
    cy = set_up_master()
    good = Record { ..sample("order-1"), key: "order-3" }
    orphan = save(cy, [good, Record { ..sample("order-1"), parent: "customer-nobody" }])
    expect refusal(orphan) == "422 no_such_record"
      and orphan.text_at("field") == "records[1].parent"

    expect refusal(save(cy, [good, good])) == "422 repeated"
    expect refusal(save(cy, [good, Record { ..sample("case-1"), parent: "case-1" }]))
      == "422 wrong_parent"
    never_due = Record { ..sample("invoice-1"), due_on: samples.date("9999-12-31") }
    expect refusal(save(cy, [good, never_due])) == "422 date_too_far"
    expect save(cy, [good, Record { ..sample("case-1"), notes: "a\u{0}b" }]).status() == 400
    expect cy.get("/master").int_at("record_count") == 8
  })
}

test "the master's day comes before its records, and is then fixed" {
  with_server(() => {
    expect refusal(save(admin(), [sample("customer-acme")])) == "409 no_master_day"
    expect admin().put("/master", `{"day":"0001-01-01"}`).status() == 400
    expect admin().put("/master", `{"day":"2020-01-01"}`).status() == 204

    cy = set_up_master()
    expect refusal(cy.put("/master", `{"day":"2024-03-11"}`)) == "409 day_is_fixed"
    expect cy.put("/master", `{"day":"2024-03-10"}`).status() == 204
  })
}

// ## Stories

test "a presenter sees the stories, and how many records each needs" {
  with_server(() => {
    (cy, ann) = (set_up_stories(), add_account("ann", :presenter))
    expect listed(ann.get("/stories"), "items", "name") == "complaint due-soon question"
    expect ann.get("/stories/complaint").int_at("size") == 4

    expect put_story(cy, "complaint", ["order-2", "invoice-1"], "Unpaid").status() == 204
    story = ann.get("/stories/complaint")
    expect story.json_at("records") == `["invoice-1","order-2"]` and story.int_at("size") == 4
    expect story.text_at("title") == "Unpaid"
  })
}

test "a story never lists a record that isn't there" {
  with_server(() => {
    cy = set_up_stories()
    expect refusal(put_story(cy, "question", ["case-2", "case-9"])) == "422 no_such_record"
    expect refusal(put_story(cy, "question", ["case-2", "case-2"])) == "422 repeated"
    expect put_story(cy, "question", []).status() == 400

    expect refusal(cy.delete("/master/records/case-2")) == "409 in_story"
    expect cy.delete("/stories/question").status() == 204
    expect cy.get("/stories/question").status() == 404
    expect cy.delete("/master/records/case-2").status() == 204
  })
}

// ## Demos

test "a demo gets each story that fits, and counts a shared record once" {
  with_server(() => {
    (_, ann) = (set_up_stories(), add_account("ann", :presenter))
    made = create_demo(ann, ["complaint", "due-soon", "question"], 6)
    expect made.status() == 201 and made.int_at("size") == 6 and made.text_at("day") == "2027-03-01"
    expect listed(made, "stories", "status") == "included included too_large"
    expect ann.get("/demos/{made.int_at("id")}").body == made.body

    small = create_demo(ann, ["complaint", "question"], 3)
    expect listed(small, "stories", "status") == "too_large included" and small.int_at("size") == 2
    expect create_demo(ann, ["complaint"], 1).int_at("size") == 0
    expect ann.get("/demos").int_at("items.size") == 3
  })
}

test "a demo is refused if its stories or its limit make no sense" {
  with_server(() => {
    (_, ann) = (set_up_stories(), add_account("ann", :presenter))
    expect refusal(create_demo(ann, ["question", "heist"])) == "422 no_such_story"
    expect refusal(create_demo(ann, ["question", "question"])) == "422 repeated"
    expect create_demo(ann, []).status() == 400
      and create_demo(ann, ["question"], 0).status() == 400
    expect ann.get("/demos").int_at("items.size") == 0
  })
}

test "only its presenter sees or deletes a demo" {
  with_server(() => {
    (cy, ann, bo) =
      (set_up_stories(), add_account("ann", :presenter), add_account("bo", :presenter))
    demo = demo_of(ann, ["complaint"])
    for other in [bo, cy, admin()] {
      expect other.get(demo).status() == 404 and other.delete(demo).status() == 404
      expect other.get("/demos").int_at("items.size") == 0
    }

    expect ann.delete(demo).status() == 204 and ann.get(demo).status() == 404
    expect test_db.rows("select key from demo_record").is_empty()
  })
}

test "the database refuses a reference out of a demo, and a demo over its limit" {
  with_server(() => {
    (_, ann) = (set_up_stories(), add_account("ann", :presenter))
    expect demo_of(ann, ["complaint"]) == "/demos/1" and demo_of(ann, ["question"]) == "/demos/2"

    // The master and the second demo have Bolt, and the first doesn't.
    expect not is_accepted("update demo_record set parent = 'customer-bolt' where key = 'case-1'")
    expect is_accepted("update demo_record set parent = 'customer-acme' where key = 'case-1'")
    expect not is_accepted("delete from demo_record where key = 'order-1'")
    expect not is_accepted("update demo_record set key = 'order-9' where key = 'order-1'")
    expect not is_accepted("update demo_record set demo_id = 2 where key = 'case-1'")
    expect not is_accepted("""
      insert into demo_record (demo_id, key, parent, title, notes, opened_on)
      values (1, 'case-9', 'customer-bolt', 'Lost', '', '2027-03-01')
      """)
    expect not is_accepted("update demo set size_limit = 3 where id = 1")
    expect is_accepted("update demo set size_limit = 4 where id = 1")
  })
}

// ## A demo's records

test "a demo's dates are as far from today as the master's are from its day" {
  with_server(() => {
    (_, ann) = (set_up_stories(), add_account("ann", :presenter))
    demo = demo_of(ann, ["complaint", "due-soon"])
    records = ann.get("{demo}/records")
    expect listed(records, "items", "key")
      == "case-1 customer-acme invoice-1 invoice-2 order-1 order-2"
    expect listed(records, "items", "opened_on")
      == "2027-02-27 2024-05-07 2027-01-20 2027-02-24 2027-01-05 2027-02-20"

    invoices = ann.get("{demo}/records?kind=invoice")
    expect listed(invoices, "items", "due_on") == "2027-02-19 2027-03-06"
    expect listed(invoices, "items", "is_overdue") == "true false"

    // The case is due today, whichever day that is.
    expect dates(ann, demo, "case-1") == "opened 2027-02-27, due 2027-03-01"
    let_days_pass(1)
    expect dates(ann, demo, "case-1") == "opened 2027-02-28, due 2027-03-02"
  })
}

test "an edit reaches neither the master nor another demo" {
  with_server(() => {
    (cy, ann) = (set_up_stories(), add_account("ann", :presenter))
    (demo, other) = (demo_of(ann, ["complaint"]), demo_of(ann, ["complaint"]))
    untouched = ann.get("{other}/records").body
    expect ann.patch("{demo}/records/invoice-1", `{"cents":900,"due_on":null}`).status() == 204
    expect ann.delete("{demo}/records/case-1").status() == 204
    expect pin(ann, demo, "order-1").status() == 204

    edited = ann.get("{demo}/records/invoice-1")
    expect edited.int_at("cents") == 900 and not edited.contains("due_on")
    expect keys_in(ann, demo) == "customer-acme invoice-1 order-1"
    expect ann.get("{other}/records").body == untouched
    expect cy.get("/master/records/invoice-1").body == json.encode(sample("invoice-1"))
  })
}

test "an edit can't refer out of its demo, leave a record without its parent or pass the limit" {
  with_server(() => {
    (_, ann) = (set_up_stories(), add_account("ann", :presenter))
    (demo, _) = (demo_of(ann, ["complaint"], 5), demo_of(ann, ["question"]))
    case = "{demo}/records/case-1"
    expect refusal(ann.patch(case, `{"parent":"customer-bolt"}`)) == "422 no_such_record"
    expect refusal(ann.patch(case, `{"parent":null}`)) == "422 wrong_parent"
    expect refusal(ann.patch(case, `{"key":"case-7"}`)) == "422 key_is_fixed"
    expect refusal(ann.patch(case, `{"due_on":"9999-12-31"}`)) == "422 date_too_far"
    expect refusal(ann.delete("{demo}/records/invoice-1")) == "409 required"

    records = "{demo}/records"
    expect refusal(ann.post(records, json.encode(sample("case-2")))) == "422 no_such_record"
    expect refusal(ann.post(records, json.encode(sample("order-1")))) == "409 key_taken"
    expect ann.post(records, json.encode(sample("order-2"))).status() == 201
    expect refusal(ann.post(records, json.encode(sample("invoice-2")))) == "409 demo_full"
  })
}

test "a pinned record is only deleted with its demo" {
  with_server(() => {
    (_, ann) = (set_up_stories(), add_account("ann", :presenter))
    demo = demo_of(ann, ["complaint"])
    expect pin(ann, demo, "case-1").status() == 204 and pin(ann, demo, "case-2").status() == 404
    expect refusal(ann.delete("{demo}/records/case-1")) == "409 pinned"
    expect not is_accepted("delete from demo_record where key = 'case-1'")

    expect pin(ann, demo, "order-1").status() == 204
    expect keys_in(ann, demo, "?is_pinned=true") == "case-1 order-1"
    expect ann.delete("{demo}/records/case-1/pin").status() == 204
    expect ann.delete("{demo}/records/case-1").status() == 204
    expect ann.delete(demo).status() == 204 and ann.get("{demo}/records").status() == 404
  })
}

// ## Resets

test "a reset with no pins undoes every edit" {
  with_server(() => {
    (_, ann) = (set_up_stories(), add_account("ann", :presenter))
    demo = demo_of(ann, ["complaint"])
    fresh = ann.get("{demo}/records").body
    expect ann.patch("{demo}/records/order-1", `{"title":"Edited"}`).status() == 204
    expect ann.delete("{demo}/records/case-1").status() == 204
    expect ann.post("{demo}/records", json.encode(sample("order-2"))).status() == 201

    expect reset(ann, demo).int_at("size") == 4 and ann.get("{demo}/records").body == fresh
  })
}

test "a reset keeps a pinned record and what it requires, as they were left" {
  with_server(() => {
    (_, ann) = (set_up_stories(), add_account("ann", :presenter))
    demo = demo_of(ann, ["complaint"])
    expect ann.post("{demo}/records", json.encode(sample("order-2"))).status() == 201
    expect ann.patch("{demo}/records/invoice-1", `{"parent":"order-2"}`).status() == 204
    for key in ["case-1", "customer-acme", "invoice-1", "order-1", "order-2"] {
      expect ann.patch("{demo}/records/{key}", `{"notes":"edited"}`).status() == 204
    }

    expect pin(ann, demo, "invoice-1").status() == 204
    for _ in 0..2 {
      expect reset(ann, demo).int_at("size") == 5
      notes = listed(ann.get("{demo}/records"), "items", "notes")
      expect notes == ["", "edited", "edited", "", "edited"].join(" ")
      expect keys_in(ann, demo, "?is_pinned=true") == "invoice-1"
      expect ann.get("{demo}/records/invoice-1").text_at("parent") == "order-2"
    }
  })
}

test "a later reset moves kept and fresh records together, even if it's asked not to" {
  with_server(() => {
    (_, ann) = (set_up_stories(), add_account("ann", :presenter))
    demo = demo_of(ann, ["complaint"])
    expect ann.patch("{demo}/records/invoice-1", `{"closed_on":"2027-02-25"}`).status() == 204
    expect pin(ann, demo, "invoice-1").status() == 204

    let_days_pass(10)
    expect ann.post("{demo}/reset?keep_dates=true", "").text_at("day") == "2027-03-11"
    opened = listed(ann.get("{demo}/records"), "items", "opened_on")
    expect opened == "2027-03-09 2024-05-17 2027-01-30 2027-01-15"
    invoice = ann.get("{demo}/records/invoice-1")
    expect invoice.text_at("due_on") == "2027-03-01"
      and invoice.text_at("closed_on") == "2027-03-07"
  })
}

test "pins can crowd a story out whole, and it returns once there's room" {
  with_server(() => {
    (_, ann) = (set_up_stories(), add_account("ann", :presenter))
    demo = demo_of(ann, ["complaint", "question"], 4)
    expect ann.delete("{demo}/records/case-1").status() == 204
    expect ann.post("{demo}/records", json.encode(sample("customer-bolt"))).status() == 201
    expect pin(ann, demo, "customer-bolt").status() == 204

    expect listed(reset(ann, demo), "stories", "status") == "too_large included"
    expect keys_in(ann, demo) == "case-2 customer-bolt"

    expect ann.delete("{demo}/records/customer-bolt/pin").status() == 204
    expect listed(reset(ann, demo), "stories", "status") == "included too_large"
  })
}

test "a reset leaves a story out while it keeps the presenter's own record in the wrong place" {
  with_server(() => {
    (cy, ann) = (set_up_stories(), add_account("ann", :presenter))
    demo = demo_of(ann, ["complaint", "question"])
    own = Record { ..sample("case-2"), parent: "order-1", title: "Ann's own" }
    expect ann.delete("{demo}/records/case-2").status() == 204
    expect ann.post("{demo}/records", json.encode(own)).status() == 201
    expect pin(ann, demo, "case-2").status() == 204

    expect listed(reset(ann, demo), "stories", "status") == "included key_taken"
    expect keys_in(ann, demo) == "case-1 case-2 customer-acme invoice-1 order-1"
    expect retitle(cy, "customer-bolt").status() == 200 and stale_demos(cy) == ""

    expect save(cy, [Record { ..sample("case-2"), parent: "order-1" }]).status() == 200
    expect listed(reset(ann, demo), "stories", "status") == "included included"
    expect title_in(ann, demo, "case-2") == "Ann's own"
  })
}

test "a demo remembers what each included story needed at its last reset" {
  with_server(() => {
    (cy, ann) = (set_up_stories(), add_account("ann", :presenter))
    demo = demo_of(ann, ["question", "complaint"], 3)
    needs: Sql =
      "select array(select unnest(needed) order by 1)::text from demo_story order by position"
    expect put_story(cy, "question", ["order-2"]).status() == 204
    expect test_db.rows(needs) == [[`{case-2,customer-bolt}`], [`{}`]]
    expect reset(ann, demo).status() == 200
    expect test_db.rows(needs) == [[`{customer-acme,order-2}`], [`{}`]]
  })
}

test "a pinned record outlasts its story and its original" {
  with_server(() => {
    (cy, ann) = (set_up_stories(), add_account("ann", :presenter))
    demo = demo_of(ann, ["complaint", "question"])
    expect pin(ann, demo, "invoice-1").status() == 204
    for path in ["/stories/complaint", "/master/records/case-1", "/master/records/invoice-1"] {
      expect cy.delete(path).status() == 204
    }

    expect listed(reset(ann, demo), "stories", "status") == "deleted included"
    expect keys_in(ann, demo) == "case-2 customer-acme customer-bolt invoice-1 order-1"
  })
}
