import ./record { Record }
import ./samples { date, keys_of, master }

fn story(key: RecordKey) -> Frozen<Dataset> { Frozen.of(master().slice([key])) }
fn needed_by(keys: [RecordKey]) -> List<RecordKey> { master().slice(keys).records.keys() }

// The presenter has edited every record of a demo that was made on 2027-03-01.
fn demo_of(keys: [RecordKey], moved: Record? = none) -> Dataset {
  var records = master().slice(keys).records.values()
  if moved is some(each) { records.push(each) }
  edited = records.map(each => Record { ..each, notes: "edited" })
  (Dataset.of(master().day, edited) else panic("complete")).moved_to(date("2027-03-01"))
}

fn dropping(keys: [RecordKey]) -> Needs { Needs { dropped: needed_by(keys), staying: [] } }

test "a dropped story leaves what's pinned, added, still needed or required, and what it didn't need" {
  (demo, needs) = (demo_of(["case-1", "case-2"]), dropping(["case-1"]))
  expect keys_of(decide(demo, [], [], needs, [], 9).tenant) == "case-2 customer-bolt"

  spared = "case-2 customer-acme customer-bolt order-1"
  expect keys_of(decide(demo, ["order-1"], [], needs, [], 9).tenant) == spared
  expect keys_of(decide(demo, [], ["order-1"], needs, [], 9).tenant) == spared
  shared = Needs { ..needs, staying: ["order-1", "invoice-2"] }
  expect keys_of(decide(demo, [], [], shared, [], 9).tenant) == spared

  moved = demo_of(["case-1", "case-2"], Record { ..master().records["case-2"], parent: "order-1" })
  expect keys_of(decide(moved, [], [], needs, [], 9).tenant) == spared
}

test "the limit is checked after dropping, and before adding" {
  (demo, needs) = (demo_of(["case-1", "case-2"]), dropping(["case-2"]))
  expect decide(demo, [], [], needs, [story("order-2")], 4).outcomes == [:too_large]
  expect decide(demo, [], [], needs, [], 3) fails OverLimit { size: 4 }
}

test "a story takes over what was being dropped, and its other records are as of the demo's day" {
  demo = demo_of(["case-1"])
  tenant = decide(demo, [], [], dropping(["case-1"]), [story("invoice-2")], 3).tenant
  expect keys_of(tenant) == "customer-acme invoice-2 order-2" and tenant.day == demo.day
  expect tenant.records["customer-acme"] == demo.records["customer-acme"]
  expect tenant.records["invoice-2"].due_on == date("2027-03-06")
}

test "what a held record requires counts toward the fit, and a later story may still fit" {
  order = Record { ..master().records["order-1"], parent: "customer-bolt" }
  (demo, needs) = (demo_of(["case-1", "case-2"], order), dropping(["case-1", "case-2"]))
  stories = [story("invoice-1"), story("invoice-2")]
  small = decide(demo, [], [], needs, stories, 3)
  expect small.outcomes == [:too_large, :included]
  expect keys_of(small.tenant) == "customer-acme invoice-2 order-2"

  large = decide(demo, [], [], needs, stories, 4)
  expect large.outcomes == [:included, :too_large]
  expect keys_of(large.tenant) == "customer-acme customer-bolt invoice-1 order-1"
}

test "the presenter's own record takes a key only under another parent, and before the limit" {
  order = Record { ..master().records["order-1"], parent: "customer-bolt" }
  (demo, stories) = (demo_of(["order-2", "case-2"], order), [story("case-1"), story("invoice-2")])
  own: List<RecordKey> = ["order-1", "order-2"]
  expect decide(demo, [], own, dropping([]), stories, 9).outcomes == [:key_taken, :included]
  expect decide(demo, [], own, dropping([]), stories, 5).outcomes == [:key_taken, :too_large]
}
