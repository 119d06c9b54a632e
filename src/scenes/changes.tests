// A presenter changes a demo's name, limit or stories, or previews that.
import server/scenarios { TestClient }
import ../main { with_server }
import ../record { Record }
import ../samples { sample }
import ./calls {
  add_account, add_record, call_it_prospect, dates, delete_all, demo_of, listing, move_under, pin,
  preview, put_story, reset, retitle, save, stale_demos, title_in, unpin,
}
import ./clock { let_days_pass }
import ./replies { difference, listed, refusal, statuses_in }
import ./setup { set_up_demo }
import ./stored { everything_in_demos }

with main

// `late` is the dispute without its case, and `bolt-sale` needs 3 records that Acme's don't share.
fn add_more_stories(curator: TestClient) {
  expect save(curator, [
    Record { ..sample("order-2"), key: "order-3", parent: "customer-bolt" },
    Record { ..sample("invoice-2"), key: "invoice-3", parent: "order-3" },
  ]).status() == 200
  expect put_story(curator, "late", ["invoice-1"]).status() == 204
  expect put_story(curator, "bolt-sale", ["invoice-3"]).status() == 204
}

test "a story that's added a week later is as of today, and the demo keeps its edits and its day" {
  with_server(() => {
    (cy, ann, demo) = set_up_demo(["dispute"], 6)
    add_more_stories(cy)
    let_days_pass(7)
    call_it_prospect(ann, demo)
    delete_all(ann, demo, ["case-1"])

    previewed = preview(ann, demo, listing(["dispute", "soon"]))
    expect previewed.status() == 200
    expect ann.get(demo).int_at("size") == 3 and ann.get(demo).int_at("stories.size") == 1

    changed = ann.patch(demo, listing(["dispute", "soon"]))
    expect changed.status() == 200
      and changed.body == previewed.body
      and changed.int_at("size") == 5
    expect difference(changed) == "+[invoice-2,order-2] -[]"
    expect changed.body.starts_with(ann.get(demo).body.trim_suffix("}"))
    expect dates(ann, demo, "invoice-2") == "opened 2027-03-03, due 2027-03-13"
    expect title_in(ann, demo, "customer-acme") == "Prospect"
    expect ann.get("{demo}/records/case-1").status() == 404
    expect ann.get(demo).text_at("day") == "2027-03-01"

    // The deleted case only returns if its story is dropped, and then comes in again.
    expect difference(ann.patch(demo, listing(["late"]))) == "+[] -[invoice-2,order-2]"
    expect difference(ann.patch(demo, listing(["late", "dispute"]))) == "+[case-1] -[]"
  })
}

test "a change never pushes out a listed story, and is refused whole if too much stays" {
  with_server(() => {
    (cy, ann, demo) = set_up_demo(["dispute"], 6)
    add_more_stories(cy)
    changed = ann.patch(demo, listing(["bolt-sale", "dispute", "soon"]))
    expect statuses_in(changed) == "too_large included included" and changed.int_at("size") == 6
    expect difference(ann.patch(demo, `{"size_limit":9}`))
      == "+[customer-bolt,invoice-3,order-3] -[]"

    before = ann.get(demo).body
    expect refusal(ann.patch(demo, `{"name":"New","size_limit":8}`)) == "409 over_limit"
    expect ann.get(demo).body == before
    expect difference(ann.patch(demo, listing(["dispute", "soon"], 6)))
      == "+[] -[customer-bolt,invoice-3,order-3]"

    // A reset goes by the new list and limit alone.
    expect statuses_in(ann.patch(demo, listing(["bolt-sale", "dispute", "soon"], 7)))
      == "too_large included included"
    expect statuses_in(reset(ann, demo)) == "included included too_large"
  })
}

test "a dropped story takes its records, but not those that are shared, pinned or required" {
  with_server(() => {
    (_, ann, demo) = set_up_demo(["dispute"], 6)
    call_it_prospect(ann, demo)
    expect difference(ann.patch(demo, listing(["soon"])))
      == "+[invoice-2,order-2] -[case-1,invoice-1,order-1]"
    expect title_in(ann, demo, "customer-acme") == "Prospect"

    (with_pin, with_own) = (demo_of(ann, ["dispute"], 6), demo_of(ann, ["dispute"], 6))
    expect pin(ann, with_pin, "invoice-1").status() == 204
    own = Record { ..sample("case-1"), key: "case-9" }
    expect add_record(ann, with_own, own).status() == 201
    for other in [with_pin, with_own] {
      expect difference(ann.patch(other, listing(["soon"]))) == "+[invoice-2,order-2] -[case-1]"
    }
  })
}

test "a story that comes in keeps a held record where it was moved to" {
  with_server(() => {
    (cy, ann, demo) = set_up_demo(["dispute"], 6)
    add_more_stories(cy)
    expect ann.patch(demo, listing(["dispute", "bolt-sale"], 7)).int_at("size") == 7
    move_under(ann, demo, "order-1", "customer-bolt")

    previewed = preview(ann, demo, listing(["late"], 3))
    expect statuses_in(previewed) == "too_large" and previewed.int_at("removed.size") == 7

    changed = ann.patch(demo, listing(["late"], 4))
    expect statuses_in(changed) == "included"
    expect difference(changed) == "+[] -[case-1,invoice-3,order-3]"
    expect ann.get("{demo}/records/order-1").text_at("parent") == "customer-bolt"
  })
}

test "a story that comes in beside an old copy is stale at once, and a dropped one isn't" {
  with_server(() => {
    (cy, ann, demo) = set_up_demo(["dispute"], 6)
    add_more_stories(cy)
    expect retitle(cy, "customer-acme").status() == 200
    expect listed(ann.patch(demo, listing(["dispute", "soon"])), "stories", "is_stale")
      == "true true"
    expect title_in(ann, demo, "customer-acme") == "About customer-acme"
    expect stale_demos(cy) == `1["dispute","soon"]`

    changed = ann.patch(demo, listing(["bolt-sale"]))
    expect changed.int_at("removed.size") == 6 and changed.int_at("added.size") == 3
    expect stale_demos(cy) == ""
  })
}

test "stories that are only put in another order are just as stale, and keep their old copies" {
  with_server(() => {
    (cy, ann, demo) = set_up_demo(["dispute", "soon", "bolt"], 10)
    expect retitle(cy, "customer-acme").status() == 200
    expect stale_demos(cy) == `1["dispute","soon"]`

    changed = ann.patch(demo, listing(["bolt", "soon", "dispute"]))
    expect difference(changed) == "+[] -[]" and statuses_in(changed) == "included included included"
    expect listed(changed, "stories", "name") == "bolt soon dispute"
    expect listed(changed, "stories", "is_stale") == "false true true"
    expect stale_demos(cy) == `1["soon","dispute"]`
    expect title_in(ann, demo, "customer-acme") == "About customer-acme"
  })
}

test "a deleted story may stay on the list, and is dropped as it was copied" {
  with_server(() => {
    (cy, ann, demo) = set_up_demo(["dispute"], 6)
    expect cy.delete("/stories/dispute").status() == 204
    changed = ann.patch(demo, listing(["dispute", "soon"]))
    expect statuses_in(changed) == "included included"
    expect listed(changed, "stories", "is_stale") == "true false"

    expect difference(ann.patch(demo, listing(["soon"]))) == "+[] -[case-1,invoice-1,order-1]"
    refused = ann.patch(demo, listing(["soon", "dispute"]))
    expect refusal(refused) == "422 no_such_story" and refused.text_at("field") == "stories[1]"
  })
}

test "a story is left out while the presenter's own record has taken one of its keys" {
  with_server(() => {
    (cy, ann, demo) = set_up_demo(["dispute"], 6)
    add_more_stories(cy)
    own = Record { ..sample("order-2"), key: "order-3" }
    expect add_record(ann, demo, own).status() == 201
    changed = ann.patch(demo, listing(["dispute", "bolt-sale"], 9))
    expect statuses_in(changed) == "included key_taken" and changed.int_at("size") == 5
    expect difference(changed) == "+[] -[]"

    expect pin(ann, demo, "order-3").status() == 204
    expect statuses_in(reset(ann, demo)) == "included key_taken"
    expect unpin(ann, demo, "order-3").status() == 204
    after = reset(ann, demo)
    expect statuses_in(after) == "included included" and after.int_at("size") == 7
    expect ann.get("{demo}/records/order-3").text_at("parent") == "customer-bolt"
  })
}

test "a name alone changes nothing else, and a change is checked as a new demo is" {
  with_server(() => {
    (cy, ann, demo) = set_up_demo(["dispute"], 6)
    add_more_stories(cy)
    expect statuses_in(ann.patch(demo, listing(["dispute", "bolt-sale"]))) == "included too_large"
    delete_all(ann, demo, ["case-1"])  // Now Bolt's sale would fit.
    renamed = ann.patch(demo, `{"name":"Tuesday"}`)
    expect renamed.text_at("name") == "Tuesday" and statuses_in(renamed) == "included too_large"
    expect difference(renamed) == "+[] -[]" and ann.patch(demo, `{}`).body == renamed.body

    too_many = List.filled_by(21, at => "story-{at}")
    for body in [
      `{"name":""}`,
      `{"name":null}`,
      `{"size_limit":0}`,
      `{"size_limit":5001}`,
      `{"stories":null}`,
    ] {
      expect ann.patch(demo, body).status() == 400
    }

    expect ann.patch(demo, listing([])).status() == 400
    expect ann.patch(demo, listing(too_many.map(name => name[..]))).status() == 400
    expect refusal(ann.patch(demo, listing(["dispute", "dispute"]))) == "422 repeated"
    expect cy.delete("/stories/bolt-sale").status() == 204
    expect statuses_in(ann.patch(demo, `{"size_limit":6}`)) == "included deleted"
  })
}

test "a change and a preview give their refusals in the same order, and save nothing" {
  is_preview = each(false, true)
  with_server(() => {
    (_, ann, demo) = set_up_demo(["dispute", "soon", "bolt"], 10)
    (bo, before) = (add_account("bo", :presenter), everything_in_demos())
    requests = [
      (bo, `{"size_limit":0}`),
      (bo, listing(["heist", "heist"])),
      (ann, listing(["heist", "heist"], 1)),
      (ann, listing(["soon", "heist"], 1)),
      (ann, listing(["soon"], 2)),
    ]

    replies = requests.map(((caller, body)) => {
      if is_preview { preview(caller, demo, body) } else { caller.patch(demo, body) }
    })

    expect replies[0].status() == 400 and replies[1].status() == 404
    expect refusal(replies[2]) == "422 repeated"
    expect refusal(replies[3]) == "422 no_such_story"
      and replies[3].text_at("field") == "stories[1]"
    expect refusal(replies[4]) == "409 over_limit"
    expect replies[4].text_at("error").starts_with("3 records would stay")
    expect everything_in_demos() == before
  })
}

test "a preview neither uses up an idempotency key nor repeats an old reply, but a change does" {
  with_server(() => {
    (_, ann, demo) = set_up_demo(["dispute"], 6)
    (keyed, body) = (ann.with_header("idempotency-key", "k"), listing(["soon"]))
    expect preview(keyed, demo, body).int_at("removed.size") == 3
    expect pin(ann, demo, "invoice-1").status() == 204
    previewed = preview(keyed, demo, body)
    expect previewed.int_at("removed.size") == 1

    for _ in 0..2 { expect keyed.patch(demo, body).body == previewed.body }
    expect difference(preview(keyed, demo, body)) == "+[] -[]"
    expect ann.delete(demo).status() == 204 and keyed.patch(demo, body).status() == 409
  })
}
