// Decides what a demo holds after a reset. A new demo is the reset of an empty one.
import time { Date, days_between }
import ./dataset { Dataset, has_near_dates, holds_copy, size_with }
import ./fit { Outcome, clashes }
import ./record { Record, RecordKey, is_mid_calendar, is_moved }

pub data Plan {
  tenant: Dataset,
  kept: List<RecordKey>,    // Those of the tenant's records that come from the demo.
  outcomes: List<Outcome>,  // For each story, in the order given.
}

// Keeps the pinned records and all that they require, and then adds each story that fits. One
// that's left out doesn't stop a later, smaller one. Everything is moved to `today`. `own` has the
// keys of the records that the presenter added.
pub fn reset(
  demo: Dataset,
  pinned: [RecordKey],
  own: [RecordKey],
  stories: [Frozen<Dataset>],
  limit: Int,
  today: Date,
) -> Plan {
  // There's always a plan for records that the routes have let in, however little room there is.
  claim if (every pin in pinned { demo.records.has(pin) })
      and has_near_dates(demo)
      and (every story in stories { has_near_dates(story) })
      and is_mid_calendar(today) {
    succeeds
  }

  // Its dates are no further away than those that it was given, so the next reset has one too.
  claim if succeeds and has_near_dates(demo) and every story in stories { has_near_dates(story) } {
    has_near_dates(result.tenant)
  }

  claim never panics
  claim terminates

  claim if succeeds {
    result.tenant.day == today and result.outcomes.size == stories.size
  }

  claim if succeeds and demo.records.size <= limit { result.tenant.records.size <= limit }

  // However many references away a record is from a pinned one, it's there as the presenter left
  // it.
  claim if succeeds {
    every pin in pinned {
      every steps: Size {
        if follow(demo, pin, steps) is some(key) { holds_copy(result.tenant, demo, key) }
      }
    }
  }

  claim if succeeds {
    every key: RecordKey { result.kept.has(key) == demo.slice(pinned).records.has(key) }
  }

  // A story that's included has all of its records.
  claim if succeeds {
    every at, story in stories {
      if result.outcomes[at] == :included {
        every key, _ in story.records { result.tenant.records.has(key) }
      }
    }
  }

  // Every record that isn't kept is a true copy from an included story. So no other edit survives,
  // and an omitted story leaves no part of itself.
  claim if succeeds {
    every key, _ in result.tenant.records {
      demo.slice(pinned).records.has(key) or any at in 0..stories.size {
        result.outcomes[at] == :included and holds_copy(result.tenant, stories[at], key)
      }
    }
  }

  // Where the presenter's own record stands in for an included story's, it hangs where that did.
  claim if succeeds {
    every at, story in stories {
      if result.outcomes[at] == :included {
        every key in own {
          if result.kept.has(key) and story.records.has(key) {
            result.tenant.records[key].parent == story.records[key].parent
          }
        }
      }
    }
  }

  // A story is only too large if the tenant would be over its limit with it.
  claim if succeeds {
    every at, story in stories {
      result.outcomes[at] != :too_large or size_with(result.tenant, story) > limit
    }
  }

  // Only the kept keys, the parents of the presenter's own and the earlier stories decide what
  // becomes of a story. So it never gives way to a later one, and whatever else the presenter has
  // written in their records makes no difference.
  claim if succeeds {
    every at in 0..stories.size {
      result.outcomes[at] == outcome_of(
        stories[at],
        demo.slice(pinned),
        own,
        keys_after(demo.slice(pinned), own, stories[..at], limit),
        limit,
      )
    }
  }

  kept = demo.slice(pinned)
  proof pigeonhole(kept.records.keys(), key => key, demo.records.keys())
  prove every pin in pinned {
    every steps: Size {
      if follow(demo, pin, steps) is some(key) { kept.records.has(key) }
    }
  } by {
    slice_is_closed(demo, kept, pin, steps)
  }

  var tenant = kept.moved_to(today), outcomes = List<Outcome>()
  for done, story in stories {
    invariant tenant.day == today and outcomes.size == done
    invariant if has_near_dates(demo) and every each in stories { has_near_dates(each) } {
      has_near_dates(tenant)
    }

    // No story's record replaces a kept one.
    invariant every key, _ in kept.records { holds_copy(tenant, demo, key) }
    invariant every at in 0..done {
      if outcomes[at] == :included {
        every key, _ in stories[at].records { tenant.records.has(key) }
      }
    }

    invariant every key, _ in tenant.records {
      kept.records.has(key) or any at in 0..done {
        outcomes[at] == :included and holds_copy(tenant, stories[at], key)
      }
    }

    invariant every key: RecordKey {
      tenant.records.has(key) == keys_after(kept, own, stories[..done], limit).has(key)
    }

    // Each story was decided in its turn, and is never looked at again.
    invariant every at in 0..done {
      outcomes[at]
        == outcome_of(stories[at], kept, own, keys_after(kept, own, stories[..at], limit), limit)
    }

    if fit.is_key_taken(story, kept, own) {
      outcomes.push(:key_taken)
      continue
    }

    moved = story.moved_to(today)
    proof dataset.size_of_union(
      tenant,
      moved,
      keys_after(kept, own, stories[..done], limit).union(keys_in(story)),
    )
    spec earlier = tenant
    outcomes.push(if tenant.add_whole(moved, limit) { :included } else { :too_large })

    proof dataset.union_grows(earlier, moved, tenant, story)
    prove every at in 0..done {
      size_with(earlier, stories[at]) <= size_with(tenant, stories[at])
    } by {
      dataset.union_grows(earlier, stories[at], tenant, stories[at])
    }
  }

  prove every key, each in kept.records {
    tenant.records.has(key) and tenant.records[key].parent == each.parent
  }

  prove every at, story in stories {
    if outcomes[at] == :included {
      every key in own {
        if kept.records.has(key) and story.records.has(key) {
          kept.records[key].parent == story.records[key].parent
        }
      }
    }
  }

  Plan { tenant, kept: kept.records.keys(), outcomes }
}

spec fn keys_in(story: Dataset) -> SpecSet<RecordKey> { SpecSet.of(story.records.keys()) }

// What becomes of a story that's tried when the demo holds these keys.
spec fn outcome_of(
  story: Dataset,
  kept: Dataset,
  own: [RecordKey],
  held: SpecSet<RecordKey>,
  limit: Int,
) -> Outcome {
  if clashes(story, kept.records, own) { return :key_taken }
  if held.union(keys_in(story)).size() <= limit { :included } else { :too_large }
}

// The keys that a demo holds once these stories have been tried, in order.
spec fn keys_after(
  kept: Dataset,
  own: [RecordKey],
  stories: [Frozen<Dataset>],
  limit: Int,
) -> SpecSet<RecordKey> {
  last = stories.last() else return keys_in(kept)
  held = keys_after(kept, own, stories[..stories.size - 1], limit)
  if outcome_of(last, kept, own, held, limit) == :included {
    held.union(keys_in(last))
  } else {
    held
  }
}

// A demo's records are read moved from its day to today. On the day of a reset or any other, a kept
// record then reads just as it would have without the reset.
pub proof fn kept_reads_the_same(demo: Dataset, tenant: Dataset, key: RecordKey, today: Date) {
  require holds_copy(tenant, demo, key)

  claim every before: Record {
    every after: Record {
      if is_moved(before, demo.records[key], days_between(demo.day, today))
          and is_moved(after, tenant.records[key], days_between(tenant.day, today)) {
        after == before
      }
    }
  }
}

// The key that's reached from `start` by following this many references.
spec fn follow(dataset: Dataset, start: RecordKey, steps: Int) -> RecordKey? {
  if steps <= 0 { return start }
  key = follow(dataset, start, steps - 1) else return none
  dataset.records.get(key)?.parent
}

proof fn slice_is_closed(whole: Dataset, part: Dataset, start: RecordKey, steps: Int) {
  require part.records.has(start),
    every key, each in part.records { whole.records.get(key) == each }
  claim if follow(whole, start, steps) is some(key) { part.records.has(key) }

  if steps > 0 { slice_is_closed(whole, part, start, steps - 1) }
}
