// A presenter changes a demo's name, limit or stories without a reset, or previews that.
// change_plan.stet decides what it then holds.
import error
import format { Flat }
import json { Json }
import server/db { Tx }
import server/http
import server/row_ids
import server/verbs { Verbs }
import ./access { Login, Presenter }
import ./change_plan { Change, Needs }
import ./choices { StoryNames }
import ./dataset { Dataset }
import ./demo_rows
import ./demos { Demo, DemoView, SizeLimit }
import ./master
import ./record { RecordKey, Title }
import ./stories { StoryName }

pub fn add_routes(edit router: http.Router<Login>) {
  router.with(http.Options { cpu: 2s }, group => {
    group.change("PATCH /demos/:id", change_demo)
    group.change("POST /demos/:id/preview", preview_change, key: :ignored)
  })
}

data DemoPatch { name: Title? = none, size_limit: SizeLimit? = none, stories: StoryNames? = none }
DemoPatch is Json { null_is_none = false }

// The keys of the records that came and went, sorted.
data Difference is Json { added: List<RecordKey>, removed: List<RecordKey> }

data ChangeView is Json { demo: Flat<DemoView>, difference: Flat<Difference> }
ChangeView is row_ids.Searchable { skip difference }

fn change_demo(presenter: Presenter, edit tx: Tx, id: Int, patch: DemoPatch) -> ChangeView {
  before = demos.find(presenter, edit tx, id)
  listed = choices.listed_names(presenter, edit tx, id)
  if patch.stories is some(names) {
    choices.check_no_repeats(names)
    choices.check_exist(presenter, edit tx, names, listed)
  }

  demo = Demo {
    ..before,
    name: patch.name else before.name,
    size_limit: patch.size_limit else before.size_limit,
  }

  difference = if patch.stories is none and patch.size_limit is none {
    Difference { added: [], removed: [] }
  } else {
    change_stories(presenter, edit tx, demo, patch.stories else listed)
  }

  tx.save(access.demos_for_presenter(presenter), before, demo)
  ChangeView { demo: Flat(demos.show(presenter, edit tx, id)), difference: Flat(difference) }
}

// Makes the change and undoes it, so the two can't differ.
fn preview_change(presenter: Presenter, edit tx: Tx, id: Int, patch: DemoPatch) -> ChangeView {
  claim if succeeds {
    last change_demo(_, _, changed_id, sent) returned made
      and changed_id == id
      and sent == patch
      and identical(result, made)
  }

  claim after change_demo(_, _, _, _) returned _ { Tx.rollback called }

  view = change_demo(presenter, edit tx, id, patch)
  tx.rollback()
  view
}

// Drops the included stories that aren't in `names`, and tries those of `names` that aren't
// included. The others are saved as they were, and so are just as stale.
fn change_stories(presenter: Presenter, edit tx: Tx, demo: Demo, names: [StoryName]) -> Difference {
  // What's saved is just how the plan for this demo's limit differs from what the demo held.
  claim if succeeds { demo_rows.save returned _ }
  claim before demo_rows.save(_, _, _, saved, removed, fresh) {
    any change_plan.decide(before, _, _, _, _, limit) returned made {
      before.day == demo.day
        and limit == demo.size_limit
        and identical(saved, made.tenant)
        and fresh == keys_only_in(made.tenant, before)
        and removed == keys_only_in(before, made.tenant)
    }
  }

  claim before stories.find_contents(_, _) { access.hold_master returned _ }
  claim before master.find_revisions(_, _) { access.hold_master returned _ }

  included = choices.load_included(presenter, edit tx, demo.id.value)
  staying = included.filter(choice => names.any(name => name == choice.name))
  dropped = included.filter(choice => names.all(name => name != choice.name))
  if not dropped.is_empty() and not demos.has_all_needs(presenter, edit tx, demo) {
    fail error.conflict("reset this demo before you drop a story from it", code: "reset_first")
  }

  demo_rows.prefer_indexes(edit tx)
  rows = access.records_for_presenter(presenter, demo.id.value)
  held = demo_rows.load(edit tx, rows, demo.day)
  others = names.filter(name => included.all(choice => choice.name != name))
  tried = choices.load_candidates(presenter, edit tx, others, demo.day)

  needs = Needs {
    dropped: dropped.flat_map(choice => copy choice.needed),
    staying: staying.flat_map(choice => copy choice.needed),
  }

  slices = tried.map(story => story.slice)
  Change { tenant, outcomes } = change_plan.decide(
    held.dataset, held.pinned, held.own, needs, slices, demo.size_limit,
  ) catch e {
    match e {
      change_plan.OverLimit(over) => fail over_limit(over.size)
      record.OutsideCalendar(_) => fail demos.near_end_of_calendar()
    }
  }

  (added, removed) = (keys_only_in(tenant, held.dataset), keys_only_in(held.dataset, tenant))
  old_copies = demo_rows.save(edit tx, rows, held, tenant, removed, fresh: added)
  chosen = staying + choices.after_trying(tried, outcomes, old_copies)
  choices.save(presenter, edit tx, demo.id.value, names, chosen)
  Difference { added, removed }
}

fn over_limit(size: Int) -> error.Error {
  error.conflict("{size} records would stay, which is over the limit", code: "over_limit")
}

fn keys_only_in(these: Dataset, others: Dataset) -> List<RecordKey> {
  claim every key: RecordKey {
    result.has(key) == (these.records.has(key) and not others.records.has(key))
  }

  these.records.keys().filter(key => not others.records.has(key)).sorted()
}
