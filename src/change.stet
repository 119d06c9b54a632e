// Decides what a demo holds once its stories or its limit have changed. Unlike a reset, this moves
// no dates and undoes no edits.
import ./dataset { Dataset }
import ./plan { Outcome }
import ./record { RecordKey }

// The records that each included story needed when it was last copied in. The presenter may have
// deleted some since.
pub data Needs {
  dropped: List<RecordKey>,  // Those of the stories that are taken off the list.
  staying: List<RecordKey>,
}

pub data Change {
  tenant: Dataset,          // It's as of the demo's day.
  outcomes: List<Outcome>,  // For each story, in the order given.
}

pub data OverLimit { size: Int }

// Drops stories, checks the limit, and then adds each of `stories` that fits. `own` has the keys of
// the records that the presenter added.
pub fn decide(
  demo: Dataset,
  pinned: [RecordKey],
  own: [RecordKey],
  needs: Needs,
  stories: [Dataset],
  limit: Int,
) -> Change {
  var tenant = after_dropping(demo, pinned, own, needs), outcomes = List<Outcome>()
  if tenant.records.size > limit { fail OverLimit { size: tenant.records.size } }

  for story in stories {
    if plan.is_key_taken(story, demo, own) {
      outcomes.push(:key_taken)
      continue
    }

    outcomes.push(
      if tenant.add_whole(as_it_comes_in(story, demo), limit) { :included } else { :too_large }
    )
  }

  Change { tenant, outcomes }
}

// The records that stay, before any story is added.
fn after_dropping(demo: Dataset, pinned: [RecordKey], own: [RecordKey], needs: Needs) -> Dataset {
  (dropped, spared) = (Set.of(needs.dropped), Set.of(pinned + own + needs.staying))
  held_part(demo, demo.records.keys().filter(key => spared.has(key) or not dropped.has(key)))
}

// The records that the story brings. Where the demo holds one, even one that's being dropped,
// that's the demo's, with all that it requires. The others are copies, as of the demo's day.
fn as_it_comes_in(story: Dataset, demo: Dataset) -> Dataset {
  var brought = held_part(demo, story.records.keys().filter(key => demo.records.has(key)))
  brought.add_all(story.moved_to(demo.day))
  brought
}

fn held_part(demo: Dataset, keys: [RecordKey]) -> Dataset {
  demo.slice(keys) catch _ { panic("each of the keys is in the demo") }
}
