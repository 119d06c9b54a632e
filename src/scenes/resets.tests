// A presenter resets a demo around its pinned records.
import sql { Sql }
import server/test_db
import ../main { with_server }
import ../record { Record }
import ../samples { sample }
import ./calls {
  add_record, delete_all, keys_in, move_under, pin, put_story, reset, retitle, save, stale_demos,
  title_in, unpin,
}
import ./clock { let_days_pass }
import ./replies { listed, refusal, statuses_in }
import ./setup { set_up_demo }

with main

test "a reset with no pins undoes every edit" {
  with_server(() => {
    (_, ann, demo) = set_up_demo(["dispute"])
    fresh = ann.get("{demo}/records").body
    expect ann.patch("{demo}/records/order-1", `{"title":"Edited"}`).status() == 204
    delete_all(ann, demo, ["case-1"])
    expect add_record(ann, demo, sample("order-2")).status() == 201

    expect reset(ann, demo).int_at("size") == 4 and ann.get("{demo}/records").body == fresh
  })
}

test "a reset keeps a pinned record and what it requires, as they were left" {
  with_server(() => {
    (_, ann, demo) = set_up_demo(["dispute"])
    expect add_record(ann, demo, sample("order-2")).status() == 201
    move_under(ann, demo, "invoice-1", "order-2")
    for key in ["case-1", "customer-acme", "invoice-1", "order-1", "order-2"] {
      expect ann.patch("{demo}/records/{key}", `{"notes":"edited"}`).status() == 204
    }

    expect pin(ann, demo, "invoice-1").status() == 204
    for _ in 0..2 {
      expect reset(ann, demo).int_at("size") == 5
      notes = listed(ann.get("{demo}/records"), "items", "notes")
      expect notes == ["", "edited", "edited", "", "edited"].join(" ")
      expect keys_in(ann, demo, "?is_pinned=true") == "invoice-1"
      expect ann.get("{demo}/records/invoice-1").text_at("parent") == "order-2"
    }
  })
}

test "a later reset moves kept and fresh records together, even if it's asked not to" {
  with_server(() => {
    (_, ann, demo) = set_up_demo(["dispute"])
    expect ann.patch("{demo}/records/invoice-1", `{"closed_on":"2027-02-25"}`).status() == 204
    expect pin(ann, demo, "invoice-1").status() == 204

    let_days_pass(10)
    expect ann.post("{demo}/reset?keep_dates=true", "").text_at("day") == "2027-03-11"
    opened = listed(ann.get("{demo}/records"), "items", "opened_on")
    expect opened == "2027-03-09 2024-05-17 2027-01-30 2027-01-15"
    invoice = ann.get("{demo}/records/invoice-1")
    expect invoice.text_at("due_on") == "2027-03-01"
      and invoice.text_at("closed_on") == "2027-03-07"
  })
}

test "pins can crowd a story out whole, and it returns once there's room" {
  with_server(() => {
    (_, ann, demo) = set_up_demo(["dispute", "question"], 4)
    delete_all(ann, demo, ["case-1"])
    expect add_record(ann, demo, sample("customer-bolt")).status() == 201
    expect pin(ann, demo, "customer-bolt").status() == 204

    expect statuses_in(reset(ann, demo)) == "too_large included"
    expect keys_in(ann, demo) == "case-2 customer-bolt"

    expect unpin(ann, demo, "customer-bolt").status() == 204
    expect statuses_in(reset(ann, demo)) == "included too_large"
  })
}

test "a reset leaves a story out while it keeps the presenter's own record in the wrong place" {
  with_server(() => {
    (cy, ann, demo) = set_up_demo(["dispute", "question"])
    own = Record { ..sample("case-2"), parent: "order-1", title: "Ann's own" }
    delete_all(ann, demo, ["case-2"])
    expect add_record(ann, demo, own).status() == 201
    expect pin(ann, demo, "case-2").status() == 204

    expect statuses_in(reset(ann, demo)) == "included key_taken"
    expect keys_in(ann, demo) == "case-1 case-2 customer-acme invoice-1 order-1"
    expect retitle(cy, "customer-bolt").status() == 200 and stale_demos(cy) == ""

    expect save(cy, [Record { ..sample("case-2"), parent: "order-1" }]).status() == 200
    expect statuses_in(reset(ann, demo)) == "included included"
    expect title_in(ann, demo, "case-2") == "Ann's own"
  })
}

test "a demo remembers what each included story needed at its last reset" {
  with_server(() => {
    (cy, ann, demo) = set_up_demo(["question", "dispute"], 3)
    needs: Sql =
      "select array(select unnest(needed) order by 1)::text from demo_story order by position"
    expect put_story(cy, "question", ["order-2"]).status() == 204
    expect test_db.rows(needs) == [[`{case-2,customer-bolt}`], [`{}`]]
    expect reset(ann, demo).status() == 200
    expect test_db.rows(needs) == [[`{customer-acme,order-2}`], [`{}`]]
  })
}

test "a pinned record outlasts its story and its original" {
  with_server(() => {
    (cy, ann, demo) = set_up_demo(["dispute", "question"])
    expect pin(ann, demo, "invoice-1").status() == 204
    for path in ["/stories/dispute", "/master/records/case-1", "/master/records/invoice-1"] {
      expect cy.delete(path).status() == 204
    }

    expect statuses_in(reset(ann, demo)) == "deleted included"
    expect keys_in(ann, demo) == "case-2 customer-acme customer-bolt invoice-1 order-1"
  })
}

test "a repeated reset undoes no later edit, and shows nothing once its demo is deleted" {
  with_server(() => {
    (_, ann, demo) = set_up_demo(["dispute", "soon", "bolt"], 10)
    keyed = ann.with_header("idempotency-key", "k")
    first = reset(keyed, demo)
    expect ann.patch("{demo}/records/invoice-1", `{"cents":1}`).status() == 204
    expect first.status() == 200 and reset(keyed, demo).body == first.body
    expect ann.get("{demo}/records/invoice-1").int_at("cents") == 1

    expect ann.delete(demo).status() == 204
    expect refusal(reset(keyed, demo)) == "409 already_done"
  })
}
