// Nobody else reaches a demo, or learns what's in it.
import json
import server/access_test { Customer }
import server/request_search
import server/scenarios { Reply, TestClient, anonymous }
import server/test_db
import server/two_worlds
import ../main { with_database, with_server }
import ../record { Record, RecordKey }
import ../samples { sample }
import ./calls {
  add_account, add_record, admin, delete_all, demo_of, listing, move_under, pin, preview, put_story,
  reset, restore, retitle, save, unpin,
}
import ./setup { set_up_stories }

with main

// ## Every route, as every caller

// Demos are numbered from 1001 here. Otherwise the access test takes one presenter's demo 3 for
// another's account 3.
fn with_stories(scene: fn()) {
  with_database(history: ["select setval('demo_id_seq', 1000)"], () => {
    _ = set_up_stories()
    scene()
  })
}

fn set_up_presenter(name: Str) -> Customer {
  (presenter, curator) = (add_account(name, :presenter), add_account("curator", :curator))
  body = json.object()
    .text("name", name)
    .int("size_limit", 8)
    .put("stories", ["dispute", "question"])
    .finish()
  _ = presenter.post("/demos", body)
  demo = "/demos/{presenter.post("/demos", body).int_at("id")}"
  _ = add_record(presenter, demo, Record { ..sample("order-2"), notes: "By {name}" })
  _ = presenter.patch(
    "{demo}/records/invoice-1",
    json.object().text("notes", "For {name}").finish(),
  )
  _ = pin(presenter, demo, "invoice-1")
  _ = restore(presenter, demo, "order-1")
  _ = preview(presenter, demo, listing(["dispute", "question", "soon"], 8))
  _ = presenter.patch(demo, listing(["dispute", "question", "soon"], 8))
  _ = presenter.get("/demos?after={presenter.get("/demos?limit=1").text_at("next")}")
  _ = presenter.get(
    "{demo}/records?after={presenter.get("{demo}/records?limit=1").text_at("next")}"
  )
  closed_on = samples.date("2024-03-09")
  _ = save(curator, [Record { ..sample("case-1"), key: "case-3", cents: 5, closed_on }])
  _ = put_story(curator, "soon", ["invoice-2", "order-2"])
  _ = curator.delete("/master/records/case-3")
  Customer {
    people: [presenter],
    staff: [admin(), curator],
    staff_only: ["/accounts/*", "/master/*", "PUT DELETE /stories/*", "/stale-demos"],
    never_changes: [
      ([presenter], "select * from master_record"),
      ([presenter], "select * from story join story_record on story = name"),
    ],
    never_sees: [([curator], "select notes from demo_record")],
  }
}

test "nobody else reaches a demo's records, whatever their role" {
  with_server(() => {
    (cy, ann, bo) =
      (set_up_stories(), add_account("ann", :presenter), add_account("bo", :presenter))
    (demo, _) = (demo_of(ann, ["dispute"]), demo_of(bo, ["dispute"]))
    (records, case) = ("{demo}/records", "{demo}/records/case-1")
    before = ann.get(records).body
    for other in [bo, cy, admin()] {
      replies = [
        other.get(records),
        add_record(other, demo, sample("order-2")),
        other.get(case),
        other.patch(case, `{"notes":"mine"}`),
        other.delete(case),
        pin(other, demo, "case-1"),
        unpin(other, demo, "case-1"),
        restore(other, demo, "case-1"),
        reset(other, demo),
        other.patch(demo, listing(["question"])),
        preview(other, demo, listing(["question"])),
      ]
      expect replies.all(reply => reply.status() == 404)
    }

    expect ann.get(records).body == before
  })
}

// This finds each route by itself, including any that's added later.
test "each route keeps presenters apart" {
  set_time_limit(10m)
  access_test.run(
    with_stories,
    set_up_presenter,
    [:shared("GET /stories/*")],
    read_rows: test_db.rows,
  )
}

test "no run of requests breaks a rule or gets a 500" (seed: request_search.Seed) {
  set_time_limit(10m)
  request_search.run(with_stories, seed, set_up_presenter, requests: 300)
}

// ## What a demo's records give away

fn own_case(key: RecordKey) -> Record { Record { ..sample("case-2"), key, notes: "Ann's own" } }

fn change_everything(ann: TestClient, demo: Str) -> Reply {
  edits = `{"title":"Secret","cents":7,"due_on":"2027-01-01"}`
  expect ann.patch("{demo}/records/invoice-1", edits).status() == 204
  move_under(ann, demo, "case-2", "order-1")
  delete_all(ann, demo, ["case-1"])
  expect restore(ann, demo, "case-1").status() == 200
  delete_all(ann, demo, ["case-1"])
  expect restore(ann, demo, "order-1").status() == 200
  expect add_record(ann, demo, own_case("case-3")).status() == 201
  expect add_record(ann, demo, own_case("case-4")).status() == 201
  expect preview(ann, demo, listing(["soon"], 20)).status() == 200
  pin(ann, demo, "case-2")
}

// The scene is played in two worlds, in which everyone else then calls every route.
test "nobody else can tell what a presenter has edited, moved, added, deleted, restored or pinned" {
  set_time_limit(10m)
  two_worlds.run(with_server, worlds => {
    (cy, ann, bo) =
      (set_up_stories(), add_account("ann", :presenter), add_account("bo", :presenter))
    others = [bo, cy, admin(), anonymous()]
    demo = demo_of(ann, ["dispute", "question"], 8)
    other_demo = demo_of(bo, ["dispute", "question"], 8)

    // The stale list has to show whether a reset kept an old copy, so both worlds keep this one.
    // In the first, it's edited to be just like the master's record.
    expect retitle(cy, "order-1").status() == 200 and pin(ann, demo, "order-1").status() == 204
    _ = worlds.secretly_either(
      owner: ann,
      outsiders: others,
      () => ann.patch("{demo}/records/order-1", `{"title":"Retitled"}`),
      () => ann.patch("{demo}/records/order-1", `{"notes":"Secret","due_on":"2027-01-01"}`),
    )

    expect reset(ann, demo).status() == 200
    _ = worlds.secretly(owner: ann, outsiders: others, () => change_everything(ann, demo))

    // These writes name the very keys that Ann has added and pinned.
    _ = add_record(bo, other_demo, own_case("case-3"))
    _ = put_story(cy, "probe", ["case-3"])
    _ = save(cy, [own_case("case-3")])
    for path in ["/master/records/case-3", "/stories/question", "/master/records/case-2"] {
      _ = cy.delete(path)
    }
  })
}
