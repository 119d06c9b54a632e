// What the scenes start from.
import json
import server/scenarios { TestClient, day }
import ../record { Record }
import ../samples { sample }
import ./calls { add_account, demo_of, listing, put_story, save }

// Saves the sample records, children first, and returns their curator.
pub fn set_up_master() -> TestClient {
  curator = add_account("cy", :curator)
  expect curator.put("/master", json.object().text("day", samples.master_day).finish()).status()
    == 204
  expect save(curator, samples.master_records().reversed()).int_at("added") == 8
  curator
}

// Adds stories of 4, 3 and 2 records to the samples. The first two share their customer.
pub fn set_up_stories() -> TestClient {
  curator = set_up_master()
  expect put_story(curator, "complaint", ["case-1"]).status() == 204
  expect put_story(curator, "due-soon", ["invoice-2"]).status() == 204
  expect put_story(curator, "question", ["case-2"]).status() == 204
  curator
}

// Saves the master and the story of README.md's example, and returns their curator.
pub fn set_up_dispute() -> TestClient {
  curator = add_account("cy", :curator)
  expect curator.put("/master", `{"day":"2024-03-10"}`).status() == 204
  expect save(curator, [
    Record { ..sample("customer-acme"), title: "Acme Tools" },
    Record { ..sample("order-1"), title: "40 anvils" },
    Record { ..sample("invoice-1"), title: "Invoice 1", cents: 480_000 },
    Record { ..sample("case-1"), title: "Wrong tax rate", due_on: none },
  ]).int_at("added") == 4
  expect put_story(curator, "dispute", ["case-1"]).status() == 204
  curator
}

// Saves three chains of records, of which two share their customer, and four stories. Returns their
// curator, Ann, and her demo of the dispute, which has 4 records and a limit of 6.
pub fn set_up_change() -> (TestClient, TestClient, Text) {
  (cy, ann) = (set_up_master(), add_account("ann", :presenter))
  expect save(cy, [
    Record { ..sample("invoice-2"), due_on: samples.date("2024-03-12") },
    Record { ..sample("order-2"), key: "order-3", parent: "customer-bolt" },
    Record { ..sample("invoice-2"), key: "invoice-3", parent: "order-3" },
  ]).status() == 200
  expect put_story(cy, "dispute", ["case-1"]).status() == 204
  expect put_story(cy, "late", ["invoice-1"]).status() == 204
  expect put_story(cy, "soon", ["invoice-2"]).status() == 204
  expect put_story(cy, "bolt", ["invoice-3"]).status() == 204
  (cy, ann, demo_of(ann, ["dispute"], 6))
}

// Saves two chains of records that share their customer, another customer, and three stories.
// Returns their curator, Ann, and her demo of both chains, which has 6 records and a limit of 10.
pub fn set_up_restore() -> (TestClient, TestClient, Text) {
  (cy, ann) = (set_up_master(), add_account("ann", :presenter))
  expect cy.delete("/master/records/case-2").status() == 204
  expect save(cy, [Record { ..sample("invoice-1"), cents: 480_000 }]).status() == 200
  expect put_story(cy, "dispute", ["case-1"]).status() == 204
  expect put_story(cy, "soon", ["invoice-2"]).status() == 204
  expect put_story(cy, "bolt", ["customer-bolt"]).status() == 204
  (cy, ann, demo_of(ann, ["dispute", "soon"], 10))
}

// The same, but her demo has the other customer too, and so 7 records.
pub fn set_up_all_three() -> (TestClient, TestClient, Text) {
  (cy, ann, demo) = set_up_restore()
  expect ann.patch(demo, listing(["dispute", "soon", "bolt"])).int_at("size") == 7
  (cy, ann, demo)
}
