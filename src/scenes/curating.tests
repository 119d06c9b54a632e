// A curator keeps the master and its stories.
import json
import ../main { with_server }
import ../record { Record }
import ../samples { sample }
import ./calls { add_account, admin, put_story, save }
import ./replies { listed, refusal }
import ./setup { set_up_master, set_up_stories }

with main

// ## The master

test "a curator saves, replaces, lists and deletes the master's records" {
  with_server(() => {
    cy = set_up_master()
    changed = Record {
      ..sample("case-2"),
      notes: "Solved",
      cents: -5,
      closed_on: samples.date("2024-03-10"),
    }

    expect save(cy, [changed, sample("order-1")]).body == `{"added":0,"changed":1,"unchanged":1}`
    expect cy.get("/master/records/case-2").body == json.encode(changed)

    first = cy.get("/master/records?kind=invoice&limit=1")
    second = cy.get("/master/records?kind=invoice&after={first.text_at("next")}")
    expect listed(first, "items", "key") == "invoice-1"
      and listed(second, "items", "key") == "invoice-2"

    expect refusal(cy.delete("/master/records/customer-bolt")) == "409 required"
    expect cy.delete("/master/records/case-2").status() == 204
    expect cy.delete("/master/records/case-2").status() == 404
    expect cy.get("/master").body == `{"day":"2024-03-10","record_count":7}`
  })
}

test "a batch with one bad record saves nothing" {
  with_server(() => {
    cy = set_up_master()
    good = Record { ..sample("order-1"), key: "order-3" }
    orphan = save(cy, [good, Record { ..sample("order-1"), parent: "customer-nobody" }])
    expect refusal(orphan) == "422 no_such_record"
      and orphan.text_at("field") == "records[1].parent"

    expect refusal(save(cy, [good, good])) == "422 repeated"
    expect refusal(save(cy, [good, Record { ..sample("case-1"), parent: "case-1" }]))
      == "422 wrong_parent"
    never_due = Record { ..sample("invoice-1"), due_on: samples.date("9999-12-31") }
    expect refusal(save(cy, [good, never_due])) == "422 date_too_far"
    expect save(cy, [good, Record { ..sample("case-1"), notes: "a\u{0}b" }]).status() == 400
    expect cy.get("/master").int_at("record_count") == 8
  })
}

test "the master's day comes before its records, and is then fixed" {
  with_server(() => {
    expect refusal(save(admin(), [sample("customer-acme")])) == "409 no_master_day"
    expect admin().put("/master", `{"day":"0001-01-01"}`).status() == 400
    expect admin().put("/master", `{"day":"2020-01-01"}`).status() == 204

    cy = set_up_master()
    expect refusal(cy.put("/master", `{"day":"2024-03-11"}`)) == "409 day_is_fixed"
    expect cy.put("/master", `{"day":"2024-03-10"}`).status() == 204
  })
}

// ## Stories

test "a presenter sees the stories, and how many records each needs" {
  with_server(() => {
    (cy, ann) = (set_up_stories(), add_account("ann", :presenter))
    expect listed(ann.get("/stories"), "items", "name") == "bolt dispute question soon"
    expect ann.get("/stories/dispute").int_at("size") == 4

    expect put_story(cy, "dispute", ["order-2", "invoice-1"], "Unpaid").status() == 204
    story = ann.get("/stories/dispute")
    expect story.json_at("records") == `["invoice-1","order-2"]` and story.int_at("size") == 4
    expect story.text_at("title") == "Unpaid"
  })
}

test "a story never lists a record that isn't there" {
  with_server(() => {
    cy = set_up_stories()
    expect refusal(put_story(cy, "question", ["case-2", "case-9"])) == "422 no_such_record"
    expect refusal(put_story(cy, "question", ["case-2", "case-2"])) == "422 repeated"
    expect put_story(cy, "question", []).status() == 400

    expect refusal(cy.delete("/master/records/case-2")) == "409 in_story"
    expect cy.delete("/stories/question").status() == 204
    expect cy.get("/stories/question").status() == 404
    expect cy.delete("/master/records/case-2").status() == 204
  })
}
