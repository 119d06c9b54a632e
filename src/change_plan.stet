// Decides what a demo holds once its stories or its limit have changed. Unlike a reset, this moves
// no dates and undoes no edits.
import ./dataset { Dataset, has_near_dates, holds_copy, size_with }
import ./fit { Outcome, clashes }
import ./record { RecordKey, is_mid_calendar }

// The records that each included story needed when it was last copied in. The presenter may have
// deleted some since.
pub data Needs {
  dropped: List<RecordKey>,  // Those of the stories that are taken off the list.
  staying: List<RecordKey>,
}

pub data Change {
  tenant: Dataset,          // It's as of the demo's day.
  outcomes: List<Outcome>,  // For each story, in the order given.
}

pub data OverLimit { size: Int }

// Drops stories, checks the limit, and then adds each of `stories` that fits. `own` has the keys of
// the records that the presenter added.
pub fn decide(
  demo: Dataset,
  pinned: [RecordKey],
  own: [RecordKey],
  needs: Needs,
  stories: [Frozen<Dataset>],
  limit: Int,
) -> Change {
  // It's refused exactly if too many records stay, given records that the routes have let in.
  claim if (every story in stories { has_near_dates(story) }) and is_mid_calendar(demo.day) {
    succeeds == (after_dropping(demo, pinned, own, needs).records.size <= limit)
  }

  claim never panics
  claim terminates

  claim if succeeds {
    result.tenant.day == demo.day
      and result.outcomes.size == stories.size
      and result.tenant.records.size <= limit
  }

  // A record that's there both before and after is just the same. Any other that's there after is a
  // true copy from a story that came in.
  claim if succeeds {
    every key, each in result.tenant.records {
      if demo.records.has(key) {
        each == demo.records[key]
      } else {
        any at in 0..stories.size {
          result.outcomes[at] == :included and holds_copy(result.tenant, stories[at], key)
        }
      }
    }
  }

  // A record only goes if a dropped story needed it, and never if it's pinned, the presenter's own,
  // or needed by a story that stays.
  claim if succeeds {
    every key, _ in demo.records {
      result.tenant.records.has(key) or may_go(key, pinned, own, needs)
    }
  }

  // One that may go does, unless a record that's there requires it or a story that came in needs
  // it.
  claim if succeeds {
    every key, _ in result.tenant.records {
      not may_go(key, pinned, own, needs)
        or is_held_parent(key, result.tenant, demo)
        or any at in 0..stories.size {
          result.outcomes[at] == :included and stories[at].records.has(key)
        }
    }
  }

  // A story that comes in has all of its records.
  claim if succeeds {
    every at, story in stories {
      if result.outcomes[at] == :included {
        every key, _ in story.records { result.tenant.records.has(key) }
      }
    }
  }

  claim if succeeds {
    every at, story in stories {
      (result.outcomes[at] == :key_taken) == clashes(story, demo.records, own)
    }
  }

  // A story is only too large if the tenant would be over its limit with what it brings.
  claim if succeeds {
    every at, story in stories {
      result.outcomes[at] != :too_large
        or size_with(result.tenant, as_it_comes_in(story, demo)) > limit
    }
  }

  var tenant = after_dropping(demo, pinned, own, needs), outcomes = List<Outcome>()
  if tenant.records.size > limit { fail OverLimit { size: tenant.records.size } }

  for done, story in stories {
    invariant tenant.day == demo.day and outcomes.size == done and tenant.records.size <= limit
    invariant every key, each in tenant.records {
      if demo.records.has(key) {
        each == demo.records[key]
      } else {
        any at in 0..done {
          outcomes[at] == :included and holds_copy(tenant, stories[at], key)
        }
      }
    }

    invariant every key, _ in demo.records {
      tenant.records.has(key) or may_go(key, pinned, own, needs)
    }

    invariant every key, _ in tenant.records {
      not may_go(key, pinned, own, needs)
        or is_held_parent(key, tenant, demo)
        or any at in 0..done { outcomes[at] == :included and stories[at].records.has(key) }
    }

    invariant every at in 0..done {
      if outcomes[at] == :included {
        every key, _ in stories[at].records { tenant.records.has(key) }
      }
    }

    invariant every at in 0..done {
      (outcomes[at] == :key_taken) == clashes(stories[at], demo.records, own)
    }

    // The tenant only grows, so a story that was too large still is.
    invariant every at in 0..done {
      outcomes[at] != :too_large or size_with(tenant, as_it_comes_in(stories[at], demo)) > limit
    }

    if fit.is_key_taken(story, demo, own) {
      outcomes.push(:key_taken)
      continue
    }

    brought = as_it_comes_in(story, demo)
    spec earlier = tenant
    outcomes.push(if tenant.add_whole(brought, limit) { :included } else { :too_large })

    proof dataset.union_grows(earlier, brought, tenant, brought)
    prove every at in 0..done {
      outcomes[at] != :too_large or size_with(tenant, as_it_comes_in(stories[at], demo)) > limit
    } by {
      dataset.union_grows(
        earlier,
        as_it_comes_in(stories[at], demo),
        tenant,
        as_it_comes_in(stories[at], demo),
      )
    }
  }

  Change { tenant, outcomes }
}

spec fn may_go(key: RecordKey, pinned: [RecordKey], own: [RecordKey], needs: Needs) -> Bool {
  needs.dropped.has(key) and not (pinned.has(key) or own.has(key) or needs.staying.has(key))
}

// One of the demo's records that's also in `part` refers to this one.
spec fn is_held_parent(key: RecordKey, part: Dataset, demo: Dataset) -> Bool {
  any child, each in demo.records { each.parent == key and part.records.has(child) }
}

// The records that stay, before any story is added.
fn after_dropping(demo: Dataset, pinned: [RecordKey], own: [RecordKey], needs: Needs) -> Dataset {
  claim result.day == demo.day
  claim every key, each in result.records { demo.records.get(key) == each }
  claim every key, _ in demo.records {
    result.records.has(key)
      == (not may_go(key, pinned, own, needs) or is_held_parent(key, result, demo))
  }

  (dropped, spared) = (Set.of(needs.dropped), Set.of(pinned + own + needs.staying))
  held_part(demo, demo.records.keys().filter(key => spared.has(key) or not dropped.has(key)))
}

// The records that the story brings. Where the demo holds one, even one that's being dropped,
// that's the demo's, with all that it requires. The others are copies, as of the demo's day.
fn as_it_comes_in(story: Dataset, demo: Dataset) -> Dataset {
  claim if has_near_dates(story) and is_mid_calendar(demo.day) { succeeds }
  claim if succeeds {
    result.day == demo.day and every key, _ in story.records { result.records.has(key) }
  }

  claim if succeeds {
    every key, each in result.records {
      if demo.records.has(key) { each == demo.records[key] } else { holds_copy(result, story, key) }
    }
  }

  claim if succeeds {
    every key, _ in result.records { story.records.has(key) or is_held_parent(key, result, demo) }
  }

  var brought = held_part(demo, story.records.keys().filter(key => demo.records.has(key)))
  prove every key, _ in story.records { brought.records.has(key) == demo.records.has(key) }
  spec held = brought
  brought.add_all(story.moved_to(demo.day))
  prove every key, each in held.records { brought.records.get(key) == each }
  prove every key, _ in brought.records { held.records.has(key) or story.records.has(key) }
  brought
}

fn held_part(demo: Dataset, keys: [RecordKey]) -> Dataset {
  proved require every key in keys { demo.records.has(key) }

  claim result.day == demo.day and every key in keys { result.records.has(key) }
  claim every key, each in result.records { demo.records.get(key) == each }
  claim every key, _ in result.records { keys.has(key) or is_held_parent(key, result, demo) }

  demo.slice(keys) catch _ { panic("each of the keys is in the demo") }
}
