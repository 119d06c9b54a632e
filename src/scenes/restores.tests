// A presenter puts one record back as the master has it.
import ../main { with_server }
import ../record { Record }
import ../samples { sample }
import ./calls {
  add_account, add_own, add_record, admin, call_it_prospect, delete_all, demo_of, keys_in, listing,
  move_under, pin, put_story, refused_restore, reset, restore, retitle, save, stale_demos, title_in,
}
import ./clock { let_days_pass }
import ./replies { dates_in, difference, listed, statuses_in }
import ./setup { set_up_demo }

with main

test "a record that's restored a week later is as in a new demo, and other edits stay" {
  with_server(() => {
    (_, ann, demo) = set_up_demo(["dispute", "soon"], 10)
    let_days_pass(7)
    call_it_prospect(ann, demo)
    invoice = "{demo}/records/invoice-1"
    expect ann.patch(invoice, `{"cents":1,"closed_on":"2027-03-08"}`).status() == 204

    restored = restore(ann, demo, "invoice-1")
    expect restored.status() == 200 and restored.int_at("cents") == 480_000
    expect dates_in(restored) == "opened 2027-01-27, due 2027-02-26, overdue"
    expect restored.body == ann.get(invoice).body
    expect restored.body == ann.get("{demo_of(ann, ["dispute"])}/records/invoice-1").body
    expect title_in(ann, demo, "customer-acme") == "Prospect"
    expect ann.get(demo).text_at("day") == "2027-03-01"
    expect restore(ann, demo, "invoice-1").body == restored.body
  })
}

test "a restored record goes back under its parent, and keeps its pin and its children" {
  with_server(() => {
    (_, ann, demo) = set_up_demo(["dispute", "soon"], 10)
    move_under(ann, demo, "invoice-1", "order-2")
    expect pin(ann, demo, "invoice-1").status() == 204

    restored = restore(ann, demo, "invoice-1")
    expect restored.text_at("parent") == "order-1" and restored.json_at("is_pinned") == "true"
    expect restored.body == ann.get("{demo}/records/invoice-1").body
    expect ann.get("{demo}/records/case-1").text_at("parent") == "invoice-1"
  })
}

test "a deleted record comes back only while an included story needed it" {
  with_server(() => {
    (cy, ann, demo) = set_up_demo(["dispute", "soon"], 10)
    delete_all(ann, demo, ["case-1"])
    restored = restore(ann, demo, "case-1")
    expect restored.text_at("parent") == "invoice-1" and restored.json_at("is_pinned") == "false"
    expect restored.body == ann.get("{demo}/records/case-1").body
    expect ann.get(demo).int_at("size") == 6

    expect difference(ann.patch(demo, listing(["soon"]))) == "+[] -[case-1,invoice-1,order-1]"
    for key in ["order-1", "customer-bolt", "order-99", "nonsense"] {
      expect refused_restore(ann, demo, key) == "404"
    }

    // Neither a story that's left out counts, nor what an included one has come to need.
    expect statuses_in(ann.patch(demo, listing(["soon", "dispute"], 4))) == "included too_large"
    expect put_story(cy, "soon", ["order-1"]).status() == 204
    expect refused_restore(ann, demo, "order-1") == "404"
    delete_all(ann, demo, ["invoice-2"])
    expect restore(ann, demo, "invoice-2").status() == 200
  })
}

test "a restored copy is no longer old, but its stories stay stale until a reset" {
  with_server(() => {
    (cy, ann, demo) = set_up_demo(["dispute", "soon"], 10)
    expect pin(ann, demo, "customer-acme").status() == 204
    expect retitle(cy, "customer-acme", "Acme Ltd").status() == 200
    expect listed(reset(ann, demo), "stories", "is_stale") == "true true"
    expect title_in(ann, demo, "customer-acme") == "About customer-acme"

    expect restore(ann, demo, "customer-acme").text_at("title") == "Acme Ltd"
    expect listed(ann.get(demo), "stories", "is_stale") == "true true"
    expect stale_demos(cy) == `1["dispute","soon"]`
    expect listed(reset(ann, demo), "stories", "is_stale") == "false false"
    expect keys_in(ann, demo, "?is_pinned=true") == "customer-acme"

    expect retitle(cy, "customer-acme", "Acme Inc").status() == 200
    expect listed(reset(ann, demo), "stories", "is_stale") == "true true"
  })
}

test "a presenter's own record has no original, even once the master has its key" {
  with_server(() => {
    (cy, ann, demo) = set_up_demo(["dispute", "soon"], 10)
    order = Record { ..sample("order-2"), key: "order-9" }
    expect add_record(ann, demo, Record { ..order, title: "Mine" }).status() == 201
    expect refused_restore(ann, demo, "order-9") == "409 no_original"
    expect save(cy, [order]).int_at("added") == 1
    expect refused_restore(ann, demo, "order-9") == "409 no_original"
    expect title_in(ann, demo, "order-9") == "Mine"
  })
}

test "a record that the master no longer has can't be restored, but the rest of its story can" {
  with_server(() => {
    (cy, ann, demo) = set_up_demo(["dispute", "soon"], 10)
    for path in ["/stories/dispute", "/master/records/case-1"] {
      expect cy.delete(path).status() == 204
    }

    expect refused_restore(ann, demo, "case-1") == "409 no_original"
    delete_all(ann, demo, ["case-1"])
    expect refused_restore(ann, demo, "case-1") == "409 no_original"
    expect restore(ann, demo, "invoice-1").status() == 200
  })
}

test "a record isn't restored under a parent that the demo doesn't hold" {
  with_server(() => {
    (cy, ann, demo) = set_up_demo(["dispute", "soon"], 10)
    move_under(ann, demo, "invoice-1", "order-2")
    delete_all(ann, demo, ["order-1"])
    expect refused_restore(ann, demo, "invoice-1") == "409 parent_missing order-1"

    // Only the master and another demo have Bolt, until a change brings it in.
    _ = demo_of(ann, ["bolt"])
    expect save(cy, [Record { ..sample("order-2"), parent: "customer-bolt" }]).status() == 200
    expect refused_restore(ann, demo, "order-2") == "409 parent_missing customer-bolt"
    expect ann.patch(demo, listing(["dispute", "soon", "bolt"])).status() == 200
    expect restore(ann, demo, "order-2").text_at("parent") == "customer-bolt"
  })
}

test "deleted records come back one at a time, parent first" {
  with_server(() => {
    (_, ann, demo) = set_up_demo(["dispute", "soon"], 10)
    delete_all(ann, demo, ["case-1", "invoice-1"])
    expect refused_restore(ann, demo, "case-1") == "409 parent_missing invoice-1"
    expect restore(ann, demo, "invoice-1").status() == 200
    expect ann.get("{demo}/records/case-1").status() == 404
    expect restore(ann, demo, "case-1").status() == 200
  })
}

test "a parent that a dropped story took away is named, and comes back with that story" {
  with_server(() => {
    (_, ann, demo) = set_up_demo(["dispute", "soon", "bolt"], 10)
    move_under(ann, demo, "invoice-1", "order-2")
    expect pin(ann, demo, "invoice-1").status() == 204
    expect difference(ann.patch(demo, listing(["soon", "bolt"]))) == "+[] -[case-1,order-1]"
    expect refused_restore(ann, demo, "invoice-1") == "409 parent_missing order-1"
    expect reset(ann, demo).status() == 200
    expect refused_restore(ann, demo, "invoice-1") == "409 parent_missing order-1"

    expect ann.patch(demo, listing(["soon", "bolt", "dispute"])).status() == 200
    restored = restore(ann, demo, "invoice-1")
    expect restored.text_at("parent") == "order-1" and restored.json_at("is_pinned") == "true"
  })
}

test "a parent that the demo never had only comes in with a story that needs it" {
  with_server(() => {
    (cy, ann, demo) = set_up_demo(["dispute", "soon"], 10)
    expect pin(ann, demo, "invoice-1").status() == 204
    expect save(cy, [
      Record { ..sample("order-2"), key: "order-9" },
      Record { ..sample("invoice-1"), parent: "order-9" },
    ]).status() == 200
    is_needed = each(true, false)
    if not is_needed { expect put_story(cy, "dispute", ["order-1"]).status() == 204 }

    // A change doesn't refresh a story that's included.
    expect difference(ann.patch(demo, listing(["dispute", "soon"]))) == "+[] -[]"
    expect refused_restore(ann, demo, "invoice-1") == "409 parent_missing order-9"
    expect refused_restore(ann, demo, "order-9") == "404"

    expect reset(ann, demo).status() == 200
    if is_needed {
      expect restore(ann, demo, "invoice-1").text_at("parent") == "order-9"
    } else {
      expect refused_restore(ann, demo, "invoice-1") == "409 parent_missing order-9"
    }
  })
}

test "a record isn't restored under the presenter's own order for another customer" {
  with_server(() => {
    (_, ann, demo) = set_up_demo(["dispute", "soon", "bolt"], 10)
    delete_all(ann, demo, ["case-1", "invoice-1", "order-1"])
    add_own(ann, demo, "order-1", "customer-bolt")
    expect refused_restore(ann, demo, "invoice-1") == "409 key_taken"
    expect refused_restore(ann, demo, "case-1") == "409 key_taken"  // Its parent is missing too.
    expect refused_restore(ann, demo, "order-1") == "409 no_original"
    expect ann.get(demo).int_at("size") == 5

    expect ann.patch(demo, `{"size_limit":5}`).status() == 200
    expect refused_restore(ann, demo, "invoice-1") == "409 key_taken"
  })
}

test "the presenter's own records stand in for the master's once each has the master's parent" {
  with_server(() => {
    (_, ann, demo) = set_up_demo(["dispute", "soon", "bolt"], 10)
    delete_all(ann, demo, ["case-1", "invoice-1", "order-1"])
    add_own(ann, demo, "order-1", "customer-bolt")
    add_own(ann, demo, "invoice-1", "order-1")
    expect refused_restore(ann, demo, "case-1") == "409 key_taken"

    move_under(ann, demo, "order-1", "customer-acme")
    expect restore(ann, demo, "case-1").text_at("parent") == "invoice-1"
    expect title_in(ann, demo, "invoice-1") == "Mine" and ann.get(demo).int_at("size") == 7
  })
}

test "a held record isn't restored once a curator moves it under a key that's taken" {
  with_server(() => {
    (cy, ann, demo) = set_up_demo(["dispute", "soon", "bolt"], 10)
    add_own(ann, demo, "order-9", "customer-bolt")
    expect ann.patch("{demo}/records/invoice-2", `{"cents":1}`).status() == 204
    expect save(cy, [
      Record { ..sample("order-2"), key: "order-9" },
      Record { ..sample("invoice-2"), parent: "order-9" },
    ]).status() == 200

    expect refused_restore(ann, demo, "invoice-2") == "409 key_taken"
    invoice = ann.get("{demo}/records/invoice-2")
    expect invoice.int_at("cents") == 1 and invoice.text_at("parent") == "order-2"
    expect restore(ann, demo, "invoice-1").status() == 200
  })
}

test "a copy that was moved to another customer still takes a restored record under it" {
  with_server(() => {
    (_, ann, demo) = set_up_demo(["dispute", "soon", "bolt"], 10)
    move_under(ann, demo, "order-1", "customer-bolt")
    expect ann.patch("{demo}/records/invoice-1", `{"title":"Edited"}`).status() == 204

    restored = restore(ann, demo, "invoice-1")
    expect restored.text_at("title") == "About invoice-1"
    expect restored.text_at("parent") == "order-1"
    expect ann.get("{demo}/records/order-1").text_at("parent") == "customer-bolt"
  })
}

test "a full demo can restore a record that it holds, but not one that was deleted" {
  with_server(() => {
    (_, ann, demo) = set_up_demo(["dispute", "soon"], 10)
    delete_all(ann, demo, ["case-1"])
    expect ann.patch(demo, `{"size_limit":5}`).status() == 200
    expect refused_restore(ann, demo, "case-1") == "409 demo_full"
    expect restore(ann, demo, "invoice-1").status() == 200

    delete_all(ann, demo, ["invoice-2"])
    expect restore(ann, demo, "case-1").status() == 200
  })
}

test "only its presenter restores a demo's record" {
  with_server(() => {
    (cy, ann, demo) = set_up_demo(["dispute", "soon"], 10)
    expect ann.patch("{demo}/records/invoice-1", `{"cents":1}`).status() == 204
    for other in [add_account("bo", :presenter), cy, admin()] {
      _ = demo_of(other, ["dispute"])
      expect refused_restore(other, demo, "invoice-1") == "404"
    }

    expect ann.get("{demo}/records/invoice-1").int_at("cents") == 1
  })
}

test "a repeated restore undoes no later edit, and shows nothing once its demo is deleted" {
  with_server(() => {
    (_, ann, demo) = set_up_demo(["dispute", "soon"], 10)
    keyed = ann.with_header("idempotency-key", "k")
    first = restore(keyed, demo, "customer-acme")
    call_it_prospect(ann, demo)
    expect first.status() == 200 and restore(keyed, demo, "customer-acme").body == first.body
    expect title_in(ann, demo, "customer-acme") == "Prospect"
    expect ann.delete(demo).status() == 204
      and restore(keyed, demo, "customer-acme").status() == 409
  })
}

test "a restore that's refused for its parent doesn't use up its idempotency key" {
  with_server(() => {
    (_, ann, demo) = set_up_demo(["dispute", "soon", "bolt"], 10)
    keyed = ann.with_header("idempotency-key", "k")
    delete_all(ann, demo, ["case-1", "invoice-1"])
    expect refused_restore(keyed, demo, "case-1") == "409 parent_missing invoice-1"

    expect restore(ann, demo, "invoice-1").status() == 200
    expect restore(keyed, demo, "case-1").status() == 200
    expect refused_restore(keyed, demo, "invoice-1") == "409 key_reused"
  })
}
