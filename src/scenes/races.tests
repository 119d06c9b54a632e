// Several callers act at once.
import sql { Sql }
import tasks
import server/scenarios { Reply, TestClient, wait }
import server/test_db
import ../access { Role }
import ../main { with_database, with_server }
import ../record { Record }
import ../samples { sample }
import ./calls {
  add_account, add_record, admin, create_demo, delete_all, demo_of, keys_in, listing, pin, preview,
  put_story, reset, restore, retitle, save, stale_demos, title_in, unpin, with_token,
}
import ./setup { set_up_demo, set_up_master, set_up_stories }

with main

// Returns both statuses.
fn race(first: concurrent fn() -> Reply, second: concurrent fn() -> Reply) -> List<Int> {
  race_replies(first, second).map(reply => reply.status())
}

// A reset takes about 150 ms of the scene's time, so the test is run with each request beginning at
// many points of the other.
fn race_replies(first: concurrent fn() -> Reply, second: concurrent fn() -> Reply) -> List<Reply> {
  delay = 1ms * each(List.filled_by(321, at => at - 160).filter(ms => ms % 4 == 0 or 0 <= ms < 12))

  // Otherwise the later request has to open a connection, and the earlier one is done by then.
  _ = tasks.map_index(8, _ => admin().get("/master"))
  tasks.map_index(2, i => {
    wait(if i == 0 { 160ms } else { 160ms + delay })
    if i == 0 { first() } else { second() }
  })
}

test "a pin that races a reset is either kept or refused" {
  with_server(() => {
    (_, ann, demo) = set_up_demo(["dispute"])
    expect add_record(ann, demo, sample("order-2")).status() == 201

    statuses = race(() => reset(ann, demo), () => pin(ann, demo, "order-2"))

    expect statuses[0] == 200 and statuses[1] is 204 | 404
    expect ann.get("{demo}/records/order-2").status() == if statuses[1] == 204 { 200 } else { 404 }
  })
}

test "of two records that are added at once, only one gets the last place" {
  with_server(() => {
    (_, ann, demo) = set_up_demo(["dispute"], 5)
    statuses = race(
      () => add_record(ann, demo, sample("order-2")),
      () => add_record(ann, demo, sample("customer-bolt")),
    )

    expect statuses.sorted() == [201, 409] and ann.get(demo).int_at("size") == 5
  })
}

test "a demo that's made while the master changes is stale exactly if it missed the change" {
  with_server(() => {
    (cy, ann) = (set_up_stories(), add_account("ann", :presenter))
    changes = ["case-1", "customer-acme"].map(key => Record { ..sample(key), title: "New" })
    statuses = race(() => save(cy, changes), () => create_demo(ann, ["dispute"]))

    expect statuses == [200, 201]

    demo = "/demos/{ann.get("/demos").int_at("items.0.id")}"
    is_new = changes.map(change => title_in(ann, demo, change.key) == "New")
    expect is_new[0] == is_new[1] and is_new[0] == (stale_demos(cy) == "")
  })
}

test "a record that's moved as its new parent is deleted is never left without one" {
  with_server(() => {
    (_, ann) = (set_up_stories(), add_account("ann", :presenter))
    records = "{demo_of(ann, ["dispute", "soon"])}/records"
    statuses = race(
      () => ann.delete("{records}/invoice-2"),
      () => ann.patch("{records}/case-1", `{"parent":"invoice-2"}`),
    )

    is_moved = statuses[1] == 204
    expect statuses == if is_moved { [409, 204] } else { [204, 422] }
    expect ann.get("{records}/case-1").text_at("parent")
      == if is_moved { "invoice-2" } else { "invoice-1" }
    expect ann.get("{records}/invoice-2").status() == if is_moved { 200 } else { 404 }
  })
}

test "a reset that races a move in the master gets all of it, or none and is stale" {
  with_server(() => {
    (cy, ann, demo) = set_up_demo(["dispute"])
    changes = [
      Record { ..sample("case-1"), title: "Moved" },
      Record { ..sample("invoice-1"), parent: "order-2" },
      Record { ..sample("customer-acme"), title: "Moved" },
    ]

    statuses = race(() => save(cy, changes), () => reset(ann, demo))
    expect statuses == [200, 200]

    is_new = title_in(ann, demo, "case-1") == "Moved"
    expect is_new == (title_in(ann, demo, "customer-acme") == "Moved")
    expect keys_in(ann, demo) == "case-1 customer-acme invoice-1 order-{if is_new { 2 } else { 1 }}"
    expect stale_demos(cy) == if is_new { "" } else { `1["dispute"]` }
  })
}

test "a pin that races a change is either kept or refused" {
  with_server(() => {
    (_, ann, demo) = set_up_demo(["dispute"], 6)
    replies =
      race_replies(() => pin(ann, demo, "order-1"), () => ann.patch(demo, listing(["soon"])))

    is_pinned = replies[0].status() == 204
    expect is_pinned or replies[0].status() == 404
    expect replies[1].int_at("removed.size") == if is_pinned { 2 } else { 3 }
    expect keys_in(ann, demo, "?is_pinned=true") == if is_pinned { "order-1" } else { "" }
  })
}

test "of a new record and a lower limit that leaves no room for it, only one is saved" {
  with_server(() => {
    (_, ann, demo) = set_up_demo(["dispute"], 6)
    statuses = race(
      () => add_record(ann, demo, sample("order-2")),
      () => ann.patch(demo, `{"size_limit":4}`),
    )

    expect statuses == if ann.get(demo).int_at("size") == 5 { [201, 409] } else { [409, 200] }
  })
}

test "a change that races a move in the master gets all of it, or none and is stale" {
  with_server(() => {
    (cy, ann, demo) = set_up_demo(["dispute"], 6)
    changes = [
      Record { ..sample("invoice-2"), parent: "order-1", title: "Moved" },
      Record { ..sample("order-2"), title: "Moved" },
    ]

    statuses = race(() => save(cy, changes), () => ann.patch(demo, listing(["soon"])))
    expect statuses == [200, 200]

    is_new = title_in(ann, demo, "invoice-2") == "Moved"
    expect keys_in(ann, demo) == "customer-acme invoice-2 order-{if is_new { 1 } else { 2 }}"
    expect is_new or title_in(ann, demo, "order-2") == "About order-2"
    expect stale_demos(cy) == if is_new { "" } else { `1["soon"]` }
  })
}

test "of a restored record and a new one, only one gets the last place" {
  with_server(() => {
    (_, ann, demo) = set_up_demo(["dispute"], 6)
    expect ann.patch(demo, `{"size_limit":4}`).status() == 200
    delete_all(ann, demo, ["case-1"])
    statuses =
      race(() => restore(ann, demo, "case-1"), () => add_record(ann, demo, sample("order-2")))

    is_back = ann.get("{demo}/records/case-1").status() == 200
    expect statuses == if is_back { [200, 409] } else { [409, 201] }
    expect ann.get(demo).int_at("size") == 4
  })
}

test "a record that's restored as its parent is deleted is never left without one" {
  with_server(() => {
    (_, ann, demo) = set_up_demo(["dispute", "soon"], 10)
    delete_all(ann, demo, ["case-1"])
    statuses =
      race(() => restore(ann, demo, "case-1"), () => ann.delete("{demo}/records/invoice-1"))

    is_back = ann.get("{demo}/records/case-1").status() == 200
    expect statuses == if is_back { [200, 409] } else { [409, 204] }
    expect ann.get("{demo}/records/invoice-1").status() == if is_back { 200 } else { 404 }
  })
}

test "a record that's restored as its original changes is old exactly if it missed the change" {
  with_server(() => {
    (cy, ann, demo) = set_up_demo(["dispute", "soon"], 10)
    expect pin(ann, demo, "order-1").status() == 204
    expect retitle(cy, "order-1", "First").status() == 200
    statuses = race(() => retitle(cy, "order-1", "Second"), () => restore(ann, demo, "order-1"))
    expect statuses == [200, 200] and reset(ann, demo).status() == 200

    is_old = stale_demos(cy) != ""
    expect title_in(ann, demo, "order-1") == if is_old { "First" } else { "Second" }
  })
}

test "a record that's deleted as a curator starts to use it is either there or not used" {
  is_listed = each(true, false)
  with_server(() => {
    cy = set_up_master()
    child = Record { ..sample("case-1"), key: "case-3", parent: "invoice-2" }
    statuses = race(
      () => admin().delete("/master/records/invoice-2"),
      () => {
        if is_listed { put_story(cy, "soon", ["invoice-2"]) } else { save(cy, [child]) }
      },
    )

    is_there = cy.get("/master/records/invoice-2").status() == 200
    expect statuses
      == if is_there {
        [409, if is_listed { 204 } else { 200 }]
      } else {
        [204, 422]
      }
  })
}

test "the master's day never changes under a batch that was checked against it" {
  with_server(() => {
    cy = add_account("cy", :curator)
    expect cy.put("/master", `{"day":"2024-03-10"}`).status() == 204
    statuses = race(
      () => admin().put("/master", `{"day":"2500-01-01"}`),
      () => save(cy, [sample("customer-acme")]),
    )

    expect statuses == [204, 422] or statuses == [409, 200]
  })
}

test "a demo that's made as its story is deleted either has the story or is refused" {
  with_server(() => {
    (cy, ann) = (set_up_stories(), add_account("ann", :presenter))
    statuses = race(() => cy.delete("/stories/dispute"), () => create_demo(ann, ["dispute"]))

    expect statuses[0] == 204 and statuses[1] is 201 | 422
    expect stale_demos(cy, "?story=dispute").is_empty() == (statuses[1] == 422)
  })
}

test "of two demos that are made at once, only one gets the last place" {
  all_but_one: Sql = """
    insert into demo (presenter_id, name, size_limit, day)
    select 1, 'Old', 1, '2027-02-22' from generate_series(1, 99)
    """

  with_database(history: [all_but_one], () => {
    _ = set_up_stories()
    statuses = race(() => create_demo(admin(), ["question"]), () => create_demo(admin(), ["soon"]))

    expect statuses.sorted() == [201, 409]
  })
}

// ## Tokens

test "an admin whose token is being replaced can't use it to get another" {
  with_server(() => {
    eve = add_account("eve", :admin)
    replies = race_replies(
      () => admin().post("/accounts/2/token", ""),
      () => eve.post("/accounts/2/token", ""),
    )

    expect with_token("eve", replies[0].text_at("token")).get("/master").status() == 200
    expect replies[1].status() is 201 | 401
  })
}

type DemoWrite =
  | create
  | add
  | patch
  | delete
  | pin
  | unpin
  | restore
  | reset
  | change
  | preview
  | delete_demo

fn send_write(presenter: TestClient, demo: Str, write: DemoWrite) -> Reply {
  match write {
    :create => create_demo(presenter, ["dispute"])
    :add => add_record(presenter, demo, sample("order-2"))
    :patch => presenter.patch("{demo}/records/order-1", `{"notes":"edited"}`)
    :delete => presenter.delete("{demo}/records/case-1")
    :pin => pin(presenter, demo, "order-1")
    :unpin => unpin(presenter, demo, "order-1")
    :restore => restore(presenter, demo, "order-1")
    :reset => reset(presenter, demo)
    :change => presenter.patch(demo, listing(["soon"]))
    :preview => preview(presenter, demo, listing(["soon"]))
    :delete_demo => presenter.delete(demo)
  }
}

fn everything_saved() -> List<List<Text?>> {
  test_db.rows("""
    select (select count(*) from account)::text
    union all select to_json(each)::text from master_record each
    union all select to_json(each)::text from demo_record each
    order by 1
    """)
}

test "nothing is saved with a token once it has been replaced" {
  (role, head_start) = (each(Role.all), 1ms * each(List.filled_by(20, at => at * 5)))
  with_server(() => {
    (_, eve) = (set_up_stories(), add_account("eve", role))
    demo = demo_of(eve, ["dispute"])
    before = everything_saved()

    // This opens the connections, as in `race`.
    _ = tasks.map_index(8, _ => admin().get("/master"))
    (status, when_replaced) = tasks.all(
      () => (match role {
        :presenter => send_write(eve, demo, :add)
        :curator => retitle(eve, "order-1")
        :admin => eve.post("/accounts", `{"name":"mal","role":"admin"}`)
      }).status(),
      () => {
        wait(head_start)
        expect admin().post("/accounts/3/token", "").status() == 201
        everything_saved()
      },
    )

    expect everything_saved() == when_replaced
    expect if when_replaced == before { status == 401 } else { status < 300 }
  })
}

// ## Waiting

// How long a write that has to succeed takes, in the scene's time.
fn time_write(presenter: TestClient, demo: Str, write: DemoWrite) -> Duration {
  began = Clock.monotonic()
  expect send_write(presenter, demo, write).status() < 300
  Clock.monotonic() - began
}

// A request is slower on a connection that hasn't yet prepared its statements. So the next two
// tests have this many tries to find ones that have.
const tries = 6

// How long each of these presenters takes, if they all write to new demos at once.
fn time_together(presenters: [TestClient], writes: [DemoWrite]) -> List<Duration> {
  demos = presenters.map(presenter => demo_of(presenter, ["dispute"]))
  tasks.map_index(presenters.size, at => time_write(presenters[at], demos[at], writes[at]))
}

fn time_alone(presenter: TestClient, write: DemoWrite) -> Duration {
  List.filled_by(tries, _ => time_together([presenter], [write])[0]).sorted()[0]
}

// A write that waited for another, or was undone by it and run again, would take much longer.
test "a presenter's write takes no longer while others write to their own demos" {
  set_time_limit(2m)
  (mine, theirs) = (each(DemoWrite.all), each(DemoWrite.create, :patch, :reset))
  with_server(() => {
    _ = set_up_stories()
    presenters = List.filled_by(4, at => add_account("presenter-{at}", :presenter))
    alone = [mine, theirs].map(write => time_alone(presenters[0], write))
    expect [0; tries].any(_ => {
      together = time_together(presenters, [mine, theirs, mine, theirs])
      [0, 1, 2, 3].all(at => together[at] < alone[at % 2] * 3 / 2)
    })
  })
}

test "one presenter's pile of writes all get their turn, and don't hold up another's" {
  set_time_limit(2m)
  with_server(() => {
    (_, ann, bo) = (set_up_stories(), add_account("ann", :presenter), add_account("bo", :presenter))
    (demo, other) = (demo_of(ann, ["dispute"]), demo_of(bo, ["dispute"]))
    alone = time_alone(bo, :reset)
    expect [0; tries].any(_ => {
      (_, beside_pile) = tasks.all(
        () => tasks.map_index(40, _ => time_write(ann, demo, :reset)),
        () => List.filled_by(4, _ => time_write(bo, other, :reset)),
      )

      beside_pile.all(taken => taken < alone * 3 / 2)
    })
  })
}
