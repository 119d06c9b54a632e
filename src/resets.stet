// A presenter makes a demo, or resets it. A new demo is the reset of an empty one. reset_plan.stet
// decides what it then holds.
import error
import json { Json }
import time { Date }
import server/db { Tx }
import server/http { Created }
import server/row
import server/verbs { Verbs }
import ./access { Login, Presenter }
import ./choices { StoryNames }
import ./dataset { Dataset }
import ./demo_rows
import ./demos { Demo, DemoView, SizeLimit }
import ./master
import ./record { RecordKey, Title }
import ./reset_plan { Plan }
import ./stories { StoryName }

const max_demos_each = 100

pub fn add_routes(edit router: http.Router<Login>) {
  router.with(http.Options { cpu: 2s }, group => {
    group.change("POST /demos", create_demo)
    group.change("POST /demos/:id/reset", reset_demo)
  })
}

data NewDemo is Json { name: Title, size_limit: SizeLimit, stories: StoryNames }

fn create_demo(presenter: Presenter, edit tx: Tx, new: NewDemo) -> Created<DemoView> {
  choices.check_no_repeats(new.stories)

  rows = access.demos_for_presenter(presenter)
  if row.required(tx.one<Int>("select count(*) from {rows}")) >= max_demos_each {
    fail error.conflict("you can have {max_demos_each} demos", code: "over_quota")
  }

  choices.check_exist(presenter, edit tx, new.stories, listed: [])
  demo = row.required(tx.execute_one<Demo>("""
    insert into {rows} (name, size_limit, day) values ({new.name}, {new.size_limit}, {demos.today()})
    returning *
    """))
  refill(presenter, edit tx, demo, new.stories, demo.day)
  Created(demos.show(presenter, edit tx, demo.id.value))
}

fn reset_demo(presenter: Presenter, edit tx: Tx, id: Int) -> DemoView {
  demo = demos.find(presenter, edit tx, id)
  refill(presenter, edit tx, demo, choices.listed_names(presenter, edit tx, id), demos.today())
  demos.show(presenter, edit tx, id)
}

// Replaces the demo's contents with its pinned records, all that they require, and fresh copies of
// the stories that fit, with every date moved to `day`.
fn refill(presenter: Presenter, edit tx: Tx, demo: Demo, names: [StoryName], day: Date) {
  // What's saved is the plan for this demo's limit and day, just as it was made.
  claim if succeeds {
    demo_rows.save returned _ and demo_rows.move_dates returned _
  }

  claim before demo_rows.save(_, _, _, saved, removed, fresh) {
    any reset_plan.reset(before, _, _, _, limit, planned_day) returned made {
      before.day == demo.day
        and limit == demo.size_limit
        and planned_day == day
        and identical(saved, made.tenant)
        and removed == keys_besides(before, made.kept)
        and fresh == keys_besides(made.tenant, made.kept)
    }
  }

  claim before demo_rows.move_dates(_, _, saved, saved_kept) {
    last reset_plan.reset(_, _, _, _, _, _) returned made
      and identical(saved, made.tenant)
      and saved_kept == made.kept
  }

  // The master can't change between one read of it and the next.
  claim before stories.find_contents(_, _) { access.hold_master returned _ }
  claim before master.find_revisions(_, _) { access.hold_master returned _ }

  demo_rows.prefer_indexes(edit tx)
  rows = access.records_for_presenter(presenter, demo.id.value)
  held = demo_rows.load(edit tx, rows, demo.day)
  tried = choices.load_candidates(presenter, edit tx, names, day)

  slices = tried.map(story => story.slice)
  Plan { tenant, kept, outcomes } = reset_plan.reset(
    held.dataset, held.pinned, held.own, slices, demo.size_limit, day,
  ) catch e {
    match e {
      dataset.NoSuchRecord(_) => panic("a pinned record is in its demo")
      record.OutsideCalendar(_) => fail demos.near_end_of_calendar()
    }
  }

  (removed, fresh) = (keys_besides(held.dataset, kept), keys_besides(tenant, kept))
  old_copies = demo_rows.save(edit tx, rows, held, tenant, removed, fresh)
  demo_rows.move_dates(edit tx, rows, tenant, kept)
  chosen = choices.after_trying(tried, outcomes, old_copies)
  choices.save(presenter, edit tx, demo.id.value, names, chosen)
  tx.must_change(
    "update {access.demos_for_presenter(presenter)} set day = {day}, has_all_needs = true where id = {demo.id}"
  )
}

fn keys_besides(dataset: Dataset, kept: [RecordKey]) -> List<RecordKey> {
  claim every key: RecordKey {
    result.has(key) == (dataset.records.has(key) and not kept.has(key))
  }

  excluded = Set.of(kept)
  dataset.records.keys().filter(key => not excluded.has(key))
}
