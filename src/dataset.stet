// A complete set of records, such as a demo or a slice of the master.
import time { Date, days_between }
import ./record { Record, RecordKey, is_mid_calendar, is_moved, is_near }

pub type Dataset {
  pub readonly day: Date,  // The day that counts as today for these records.
  pub readonly records: Map<RecordKey, Record>,
}
  claim every key, each in @records { each.key == key }

  // No record refers to one outside the dataset.
  claim every _, each in @records {
    if each.parent is some(parent) { @records.has(parent) }
  }

pub fn Dataset.empty(day: Date) -> Dataset {
  claim result.day == day and result.records.size == 0

  Dataset { day, records: Map() }
}

// Returns none if one of the records refers to a key that none of them has.
pub fn Dataset.of(day: Date, list: [Record]) -> Dataset? {
  claim result is not none or any child in list {
    child.parent is some(parent) and every each in list { each.key != parent }
  }

  claim if result is some(made) {
    made.day == day and every each in list { made.records.has(each.key) }
  }

  claim if result is some(made) {
    every _, each in made.records { list.has(each) }
  }

  var records = Map<RecordKey, Record>()
  for each in list { records[each.key] = each }

  for _, each in records {
    if each.parent is some(parent) and not records.has(parent) { return none }
  }

  Dataset { day, records }
}

pub data NoSuchRecord {}

pub spec fn is_required(key: RecordKey, records: Map<RecordKey, Record>) -> Bool {
  any _, child in records { child.parent == key }
}

// Returns the listed records and all that they require. The result is a Dataset, so it's complete.
pub fn Dataset.slice(self, listed: [RecordKey]) -> Dataset {
  claim never panics
  claim terminates
  claim succeeds == every key in listed { @records.has(key) }
  claim if succeeds { result.day == @day }
  claim if succeeds {
    every key in listed { result.records.has(key) }
  }

  claim if succeeds {
    every key, each in result.records { @records.get(key) == each }
  }

  // It takes nothing that isn't needed.
  claim if succeeds {
    every key, _ in result.records { listed.has(key) or is_required(key, result.records) }
  }

  var found = Map<RecordKey, Record>()
  for at, first in listed {
    invariant every key in listed[..at] { found.has(key) }
    invariant every key, each in found { @records.get(key) == each }
    invariant every _, each in found {
      if each.parent is some(parent) { found.has(parent) }
    }

    invariant every key, _ in found { listed.has(key) or is_required(key, found) }

    if not @records.has(first) { fail NoSuchRecord {} }

    // Follow the references until they end, or reach a record that's already been found.
    var next: RecordKey? = first
    while next is some(wanted) and not found.has(wanted) {
      decreases @records.keys().count(key => not found.has(key))
      invariant every key in listed[..at] { found.has(key) }
      invariant found.has(first) or next == first
      invariant every key, each in found { @records.get(key) == each }
      invariant every _, each in found {
        if each.parent is some(parent) { found.has(parent) or next == parent }
      }

      invariant every key, _ in found { listed.has(key) or is_required(key, found) }
      invariant if next is some(key) {
        @records.has(key) and (key == first or is_required(key, found))
      }

      found[wanted] = @records[wanted]
      next = @records[wanted].parent
    }
  }

  Dataset { day: @day, records: found }
}

pub spec fn has_near_dates(dataset: Dataset) -> Bool {
  every _, each in dataset.records { is_near(each, dataset.day) }
}

// Returns the same records, with every date as far from `today` as it was from the dataset's day.
pub fn Dataset.moved_to(self, today: Date) -> Dataset {
  claim never panics
  claim if has_near_dates(self) and is_mid_calendar(today) { succeeds }
  claim if succeeds and has_near_dates(self) { has_near_dates(result) }
  claim if succeeds { result.day == today and result.records.size == @records.size }
  claim if succeeds {
    every key: RecordKey { result.records.has(key) == @records.has(key) }
  }

  claim if succeeds {
    every key, each in @records {
      is_moved(result.records[key], each, days_between(@day, today))
    }
  }

  days = days_between(@day, today)
  var records = Map<RecordKey, Record>()
  for key, each in @records {
    invariant records.size + _rest.size() == @records.size
    invariant every other: RecordKey {
      records.has(other) == (@records.has(other) and not _rest.has(other))
    }

    invariant every other, moved in records { is_moved(moved, @records[other], days) }
    invariant if has_near_dates(self) {
      every _, moved in records { is_near(moved, today) }
    }

    proof record.near_records_can_move(each, @day, today)
    records[key] = each.moved(days)
  }

  Dataset { day: today, records }
}

// How many records the two have between them, counting a key that both have once.
pub spec fn size_with(dataset: Dataset, other: Dataset) -> Int {
  dataset.records.size + other.records.keys().count(key => not dataset.records.has(key))
}

// Adds all of the other's records, if that makes no more than `limit`, and otherwise none of them.
// Where both have a key, this dataset's record stays.
pub fn Dataset.add_whole(edit self, other: Dataset, limit: Int) -> Bool {
  proved require other.day == @day

  claim @day == old @day
  claim result == (size_with(old self, other) <= limit)
  claim if result { @records.size == size_with(old self, other) } else { identical(self, old self) }
  claim every key: RecordKey {
    @records.get(key)
      == if (old @records).has(key) or not result {
        (old @records).get(key)
      } else {
        other.records.get(key)
      }
  }

  if @records.size + other.records.keys().count(key => not @records.has(key)) > limit {
    return false
  }

  @add_all(other)
  true
}

// Adds each of the other's records whose key this dataset doesn't have.
pub fn Dataset.add_all(edit self, other: Dataset) {
  proved require other.day == @day

  claim @day == old @day and @records.size == size_with(old self, other)
  claim every key: RecordKey {
    @records.get(key)
      == if (old @records).has(key) { (old @records).get(key) } else { other.records.get(key) }
  }

  missing = other.records.keys().filter(key => not @records.has(key))
  for at, key in missing {
    invariant @records.size == (old @records).size + at
    invariant @day == old @day
    invariant every each: RecordKey {
      @records.get(each)
        == if missing[..at].has(each) { other.records.get(each) } else { (old @records).get(each) }
    }

    @records[key] = other.records[key]
  }
}

// The tenant has the source's record, with each date as far from its day as it was from the
// source's.
pub spec fn holds_copy(tenant: Dataset, source: Dataset, key: RecordKey) -> Bool {
  tenant.records.get(key) is some(copied)
    and source.records.get(key) is some(original)
    and is_moved(copied, original, days_between(source.day, tenant.day))
}

pub proof fn union_grows(a: Dataset, b: Dataset, more_a: Dataset, more_b: Dataset) {
  require every key, _ in a.records { more_a.records.has(key) }
  require every key, _ in b.records { more_b.records.has(key) }
  claim size_with(a, b) <= size_with(more_a, more_b)

  pigeonhole(keys_of_both(a, b), key => key, keys_of_both(more_a, more_b))
}

pub proof fn size_of_union(a: Dataset, b: Dataset, both: SpecSet<RecordKey>) {
  require every key: RecordKey { both.has(key) == (a.records.has(key) or b.records.has(key)) }
  claim size_with(a, b) == both.size()

  pigeonhole(keys_of_both(a, b), key => key, both.keys())
  pigeonhole(both.keys(), key => key, keys_of_both(a, b))
}

spec fn keys_of_both(a: Dataset, b: Dataset) -> [RecordKey] {
  opaque

  claim result.size == size_with(a, b)
  claim every key: RecordKey {
    result.has(key) == (a.records.has(key) or b.records.has(key))
  }

  claim result.all_distinct(key => key)

  a.records.keys() + b.records.keys().filter(key => not a.records.has(key))
}
