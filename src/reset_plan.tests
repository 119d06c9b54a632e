import ./record { Record }
import ./samples { date, keys_of, master, master_records }

fn stories(listed: [RecordKey]) -> List<Frozen<Dataset>> {
  listed.map(key => Frozen.of(master().slice([key])))
}

fn new_demo(listed: [RecordKey], limit: Int) -> Plan {
  reset(Dataset.empty(date("2027-03-01")), [], [], stories(listed), limit, date("2027-03-01"))
}

test "stories that share a record count it once" {
  expect new_demo(["case-1", "invoice-2"], 6).outcomes == [:included, :included]
  expect new_demo(["case-1", "invoice-2"], 5).outcomes == [:included, :too_large]
}

test "a story that can't fit is left out whole, and a later one may still fit" {
  plan = new_demo(["case-1", "case-2"], 3)
  expect plan.outcomes == [:too_large, :included] and keys_of(plan.tenant) == "case-2 customer-bolt"
}

test "pinned records come before any story, and move with the rest" {
  demo = new_demo(["case-1", "case-2"], 6).tenant
  plan = reset(demo, ["case-2"], [], stories(["case-1", "invoice-2"]), 5, date("2027-03-11"))
  expect plan.outcomes == [:too_large, :included]
  expect keys_of(plan.tenant) == "case-2 customer-acme customer-bolt invoice-2 order-2"
  expect plan.tenant.records["case-2"].opened_on == date("2027-03-10")
  expect plan.tenant.records["invoice-2"].opened_on == date("2027-03-06")
}

test "a kept record that the presenter added under another parent takes its key" {
  moved = Record { ..master().records["case-2"], parent: "customer-acme" }
  demo = Dataset.of(master().day, [master().records["customer-acme"], moved]) else panic("complete")
  (listed, today) = (stories(["case-2", "order-1"]), date("2027-03-01"))
  expect reset(demo, ["case-2"], ["case-2"], listed, 9, today).outcomes == [:key_taken, :included]
  expect reset(demo, ["case-2"], ["case-2"], listed, 2, today).outcomes == [:key_taken, :too_large]

  // It doesn't if it's dropped, if it's a copy that was moved, or if it has the master's parent.
  expect reset(demo, [], ["case-2"], listed, 9, today).outcomes == [:included, :included]
  expect reset(demo, ["case-2"], [], listed, 9, today).outcomes == [:included, :included]
  expect reset(master(), ["case-2"], ["case-2"], listed, 9, today).outcomes
    == [:included, :included]
}

test "dates a hundred years away can be copied, until the calendar's last century" {
  far = Record { ..master_records()[0], opened_on: date("1924-03-10"), due_on: date("2124-03-11") }

  expect far.fault(master().day) is none
  story = Dataset.of(master().day, [far]) else panic("complete")
  for today in ["0101-01-01", "9898-12-31"] {
    expect reset(story, [far.key], [], [Frozen.of(story)], 1, date(today)).outcomes == [:included]
  }

  expect reset(
    story,
    [],
    [],
    [Frozen.of(story)],
    1,
    date("9900-01-01"),
  ) fails record.OutsideCalendar {}
}

// ## A slow model, written from the spec's words

type Pick = Int where 0 <= it < 8  // One of the sample records.
type Limit = Int where 0 <= it <= 9

fn picked(picks: [Pick]) -> List<RecordKey> { picks.map(at => copy master_records()[at].key) }

fn with_all_required(keys: [RecordKey]) -> Set<RecordKey> {
  var found = Set.of(keys)
  for _ in master_records() {
    for each in master_records() {
      if found.has(each.key) and each.parent is some(parent) { found.add(parent) }
    }
  }

  found
}

test "a reset agrees with a slow model" (
  pins: List<Pick>,
  chosen: List<List<Pick>>,
  limit: Limit,
  days: u8,
) {
  // The presenter has edited every record of a demo that was made on 2027-03-01.
  edited = master_records().map(each => Record { ..each, notes: "edited" })
  demo = (Dataset.of(master().day, edited) else panic("complete")).moved_to(date("2027-03-01"))
  today = date("2027-03-01").plus_days(days) else panic("in the calendar")
  slices = chosen.map(story => Frozen.of(master().slice(picked(story))))
  plan = reset(demo, picked(pins), [], slices, limit, today)

  kept = with_all_required(picked(pins))
  var held = copy kept
  for at, story in chosen {
    with_story = held.union(with_all_required(picked(story)))
    expect plan.outcomes[at] == if with_story.size <= limit { :included } else { :too_large }
    if with_story.size <= limit { held = with_story }
  }

  expect Set.of(plan.tenant.records.keys()) == held
  for original in master_records().filter(each => held.has(each.key)) {
    copied = plan.tenant.records[original.key]
    expect (copied.notes == "edited") == kept.has(original.key)
    expect days_between(copied.opened_on, today) == days_between(original.opened_on, master().day)
    expect copied.is_overdue(today) == (original.key == "invoice-1")
  }
}
