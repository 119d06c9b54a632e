// Which demos the stale list names.
import json
import server/scenarios { TestClient }
import ../main { with_server }
import ../model
import ../record { Record, Title }
import ../samples { Link, chain, sample }
import ./calls {
  add_account, add_record, create_demo, dates, delete_all, demo_of, in_master, keys_in, pin,
  put_story, reset, retitle, save, stale_demos, title_in, unpin,
}
import ./replies { listed, statuses_in }
import ./setup { set_up_demo, set_up_master, set_up_stories }

with main

test "a demo is stale once a record that its story needs has changed, until it's reset" {
  with_server(() => {
    (cy, ann, bo) =
      (set_up_stories(), add_account("ann", :presenter), add_account("bo", :presenter))
    (first, second) = (demo_of(ann, ["soon", "dispute"]), demo_of(bo, ["dispute"]))
    _ = demo_of(bo, ["dispute", "question"], 2)  // This one leaves the dispute out.
    expect stale_demos(cy) == "" and ann.get("/stale-demos").status() == 403

    // The dispute is three references away from its customer.
    expect retitle(cy, "customer-acme").status() == 200
    expect stale_demos(cy) == `1["soon","dispute"] 2["dispute"]`
    expect stale_demos(cy, "?story=soon") == `1["soon","dispute"]`
    expect listed(cy.get("/stale-demos"), "items", "presenter") == "ann bo"
    page = cy.get("/stale-demos?limit=1")
    expect stale_demos(cy, "?after={page.text_at("next")}") == `2["dispute"]`
    expect title_in(ann, first, "customer-acme") == "About customer-acme"

    expect reset(ann, first).status() == 200 and bo.delete(second).status() == 204
    expect title_in(ann, first, "customer-acme") == "Retitled"
    expect stale_demos(cy) == ""
  })
}

test "a change that wouldn't show in a copy leaves a demo fresh" {
  with_server(() => {
    (cy, _, _) = set_up_demo(["dispute"])
    expect save(cy, samples.master_records()).int_at("unchanged") == 8
    expect retitle(cy, "order-2").int_at("changed") == 1
    expect save(cy, [Record { ..sample("case-1"), key: "case-3" }]).int_at("added") == 1
    expect put_story(cy, "dispute", ["order-1", "case-1"], "Another title").status() == 204
    expect stale_demos(cy) == ""
  })
}

test "a story changes when it gains or loses records, or is deleted" {
  with_server(() => {
    (cy, ann, demo) = set_up_demo(["dispute", "soon", "question"])
    expect put_story(cy, "soon", ["order-2"]).status() == 204
    expect stale_demos(cy) == `1["soon"]`
    expect save(cy, [Record { ..sample("invoice-1"), parent: "order-2" }]).status() == 200
    expect stale_demos(cy) == `1["dispute","soon"]`

    expect reset(ann, demo).status() == 200 and cy.delete("/stories/question").status() == 204
    expect stale_demos(cy) == `1["question"]`
    expect put_story(cy, "question", ["customer-bolt"]).status() == 204
    expect stale_demos(cy) == `1["question"]`
  })
}

test "a presenter is shown which of a demo's stories are stale" {
  with_server(() => {
    (cy, ann) = (set_up_stories(), add_account("ann", :presenter))
    made = create_demo(ann, ["dispute", "soon", "question"], 6)
    expect listed(made, "stories", "is_stale") == "false false false"

    // The question changes too, but it was left out.
    demo = "/demos/{made.int_at("id")}"
    expect retitle(cy, "order-2").status() == 200 and retitle(cy, "case-2").status() == 200
    expect listed(ann.get(demo), "stories", "is_stale") == "false true false"
    expect cy.delete("/stories/dispute").status() == 204
    expect listed(ann.get(demo), "stories", "is_stale") == "true true false"

    expect pin(ann, demo, "order-2").status() == 204
    expect listed(reset(ann, demo), "stories", "is_stale") == "false true false"
    expect stale_demos(cy) == `1["soon"]`
  })
}

// ## Old copies

test "a demo stays stale until a reset no longer keeps its old copy" {
  with_server(() => {
    (cy, ann, demo) = set_up_demo(["dispute"])
    expect pin(ann, demo, "case-1").status() == 204
    expect retitle(cy, "customer-acme", "Acme Ltd").int_at("changed") == 1
    for _ in 0..2 {
      expect reset(ann, demo).status() == 200
      expect title_in(ann, demo, "customer-acme") == "About customer-acme"
      expect stale_demos(cy) == `1["dispute"]`
        and stale_demos(cy, "?story=dispute") == `1["dispute"]`
    }

    expect unpin(ann, demo, "case-1").status() == 204
    expect stale_demos(cy) == `1["dispute"]`
    expect reset(ann, demo).status() == 200
    expect title_in(ann, demo, "customer-acme") == "Acme Ltd" and stale_demos(cy) == ""
  })
}

test "a kept copy isn't old if its original hasn't changed, even once it's edited" {
  with_server(() => {
    (cy, ann, demo) = set_up_demo(["dispute"])
    expect pin(ann, demo, "order-1").status() == 204
    changes = [Record { ..in_master(cy, "case-1"), title: "Retitled" }, in_master(cy, "order-1")]
    expect save(cy, changes).body == `{"added":0,"changed":1,"unchanged":1}`
    expect stale_demos(cy) == `1["dispute"]`

    expect reset(ann, demo).status() == 200
    expect title_in(ann, demo, "case-1") == "Retitled" and stale_demos(cy) == ""
    expect ann.patch("{demo}/records/order-1", `{"title":"Edited"}`).status() == 204
    expect reset(ann, demo).status() == 200 and stale_demos(cy) == ""
  })
}

test "a demo is stale if a fresh record doesn't have the master's gap from an old copy" {
  with_server(() => {
    (cy, ann, demo) = set_up_demo(["dispute"])
    expect pin(ann, demo, "order-1").status() == 204
    expect save(cy, [
      Record { ..in_master(cy, "order-1"), opened_on: samples.date("2023-11-01") },
      Record {
        ..in_master(cy, "invoice-1"),
        opened_on: samples.date("2023-11-16"),
        due_on: samples.date("2023-12-16"),
      },
    ]).int_at("changed") == 2

    expect reset(ann, demo).text_at("day") == "2027-03-01"
    expect dates(ann, demo, "order-1") == "opened 2027-01-05"
    expect dates(ann, demo, "invoice-1") == "opened 2026-11-06, due 2026-12-06, overdue"
    expect stale_demos(cy) == `1["dispute"]`
  })
}

test "an old copy that no included story needs doesn't make a demo stale" {
  with_server(() => {
    (cy, ann, demo) = set_up_demo(["dispute"])
    expect pin(ann, demo, "order-1").status() == 204
    expect retitle(cy, "order-1").status() == 200 and cy.delete("/stories/dispute").status() == 204
    expect stale_demos(cy) == `1["dispute"]`

    expect statuses_in(reset(ann, demo)) == "deleted"
    expect keys_in(ann, demo) == "customer-acme order-1"
    expect title_in(ann, demo, "order-1") == "About order-1" and stale_demos(cy) == ""
  })
}

test "a copy that's changed back or added again is old, for just the stories that need it" {
  with_server(() => {
    (cy, ann, demo) = set_up_demo(["dispute", "soon", "question"])
    expect pin(ann, demo, "invoice-1").status() == 204 and pin(ann, demo, "case-2").status() == 204
    expect retitle(cy, "order-1").status() == 200 and save(cy, [sample("order-1")]).status() == 200
    expect reset(ann, demo).status() == 200 and stale_demos(cy) == `1["dispute"]`

    for path in ["/stories/question", "/master/records/case-2"] {
      expect cy.delete(path).status() == 204
    }

    expect reset(ann, demo).status() == 200 and stale_demos(cy) == `1["dispute"]`
    expect save(cy, [sample("case-2")]).int_at("added") == 1
    expect put_story(cy, "question", ["case-2"]).status() == 204
    expect reset(ann, demo).status() == 200 and stale_demos(cy) == `1["dispute","question"]`
  })
}

test "a presenter's own record is no copy, even in the place of an old one" {
  with_server(() => {
    (cy, ann, demo) = set_up_demo(["dispute"])
    expect retitle(cy, "case-1").int_at("changed") == 1
    delete_all(ann, demo, ["case-1"])
    expect add_record(ann, demo, sample("case-1")).status() == 201
    expect pin(ann, demo, "case-1").status() == 204
    titles: List<Title> = ["One", "Two"]
    for title in titles {
      expect retitle(cy, "case-1", title).int_at("changed") == 1
      expect reset(ann, demo).status() == 200 and stale_demos(cy) == ""
    }
  })
}

// ## A model of the stale list
// The demo and each story hold the start of the chain, so a size says which records they have.

const story_names: List<Text> = ["first", "second"]
type StoryIndex = Int where 0 <= it < 2

type Origin = fresh_copy | old_copy | added
data ModelRecord { origin: Origin, is_pinned: Bool = false }
data ModelStory { size: Int?, is_included: Bool = false, is_listed: Bool = false }
data StaleModel { limit: Int, stories: List<ModelStory>, records: List<ModelRecord> = [] }

fn ModelStory.needs(self, at: Int) -> Bool { @size is some(size) and at < size }

fn ModelStory.set_size(edit self, size: Int?) {
  if size != @size and @is_included { @is_listed = true }
  @size = size
}

fn StaleModel.change_original(edit self, at: Int) {
  if at < @records.size and @records[at].origin == :fresh_copy { @records[at].origin = :old_copy }
  for edit story in @stories {
    if story.is_included and story.needs(at) { story.is_listed = true }
  }
}

fn StaleModel.reset(edit self) {
  while @records.last() is some(last) and not last.is_pinned { _ = @records.pop() }
  first_old = @records.find_where(each => each.origin == :old_copy)
  for edit story in @stories {
    story.is_included = story.size is some(size) and size <= @limit
    story.is_listed = story.is_included and first_old is some(at) and story.needs(at)
    while story.is_included and story.needs(@records.size) {
      @records.push(ModelRecord { origin: :fresh_copy })
    }
  }
}

fn StaleModel.stale_demos(self) -> Text {
  names = story_names.filter(name => story_names.find(name) is some(at) and @stories[at].is_listed)
  if names.is_empty() { "" } else { "1{json.encode(names)}" }
}

type StaleStep =
  | save_original(Link, Bool)  // It has one of two titles, so it may be unchanged or changed back.
  | recreate_originals(Link)   // This one and those after it are deleted, and added again.
  | save_story(StoryIndex, Link)
  | delete_story(StoryIndex)
  | edit_record(Link)
  | toggle_pin(Link)
  | delete_last
  | add_next
  | replace_last

type ModelLimit = Int where 3 <= it <= 4

fn put_chain_story(curator: TestClient, story: Int, size: Int) {
  expect put_story(curator, story_names[story], [chain[size - 1]]).status() == 204
}

fn take_step(cy: TestClient, ann: TestClient, demo: Str, edit model: StaleModel, step: StaleStep) {
  match step {
    :save_original(at, is_retitled) => {
      before = in_master(cy, chain[at])
      after = Record {
        ..before,
        title: if is_retitled { "Retitled" } else { sample(chain[at]).title },
      }

      expect save(cy, [after]).status() == 200
      if after != before { model.change_original(at) }
    }
    :recreate_originals(from) => {
      originals = chain[from..].map(key => in_master(cy, key))
      for at, story in model.stories {
        if story.needs(from) {
          expect cy.delete("/stories/{story_names[at]}").status() == 204
        }
      }

      for each in reverse originals {
        expect cy.delete("/master/records/{each.key}").status() == 204
      }

      expect save(cy, originals).int_at("added") == originals.size
      for at, story in model.stories {
        if story.size is some(size) { put_chain_story(cy, at, size) }
      }

      for at in from..chain.size { model.change_original(at) }
    }
    :save_story(story, last) => {
      put_chain_story(cy, story, last + 1)
      model.stories[story].set_size(last + 1)
    }
    :delete_story(story) => if model.stories[story].size is not none {
      expect cy.delete("/stories/{story_names[story]}").status() == 204
      model.stories[story].set_size(none)
    }
    :edit_record(at) => if at < model.records.size {
      expect ann.patch("{demo}/records/{chain[at]}", `{"title":"Retitled"}`).status() == 204
    }
    :toggle_pin(at) => if at < model.records.size {
      (key, was_pinned) = (chain[at], model.records[at].is_pinned)
      expect (if was_pinned { unpin(ann, demo, key) } else { pin(ann, demo, key) }).status() == 204
      model.records[at].is_pinned = not was_pinned
    }
    :delete_last => if model.records.last() is some(last) and not last.is_pinned {
      delete_all(ann, demo, [chain[model.records.size - 1]])
      _ = model.records.pop()
    }
    :add_next => if model.records.size < model.limit {
      added = sample(chain[model.records.size])
      expect add_record(ann, demo, added).status() == 201
      model.records.push(ModelRecord { origin: :added })
    }
    :replace_last => for each in [StaleStep.delete_last, :add_next] {
      take_step(cy, ann, demo, edit model, each)
    }
  }
}

// Each step says whether a reset follows it.
test "the stale list agrees with a model" (limit: ModelLimit, steps: [(StaleStep, Bool); 40]) {
  set_time_limit(2m)
  with_server(() => {
    (cy, ann) = (set_up_master(), add_account("ann", :presenter))

    // Without these, nothing outside the chain refers to a record in it.
    for key in ["invoice-2", "order-2"] {
      expect cy.delete("/master/records/{key}").status() == 204
    }

    put_chain_story(cy, 0, 4)
    put_chain_story(cy, 1, 2)
    demo = demo_of(ann, ["first", "second"], limit)
    var model = StaleModel { limit, stories: [ModelStory { size: 4 }, ModelStory { size: 2 }] }
    model.reset()
    for (step, is_reset) in steps {
      take_step(cy, ann, demo, edit model, step)
      expect stale_demos(cy) == model.stale_demos()
      if is_reset {
        model.reset()
        expect reset(ann, demo).int_at("size") == model.records.size
        expect stale_demos(cy) == model.stale_demos()
      }
    }
  })
}
