// What the scenes start from. Each of these builds on the one before it.
import json
import server/scenarios { TestClient }
import ../samples
import ./calls { add_account, demo_of, put_story, save }

// Saves the sample records, children first, and returns their curator.
pub fn set_up_master() -> TestClient {
  curator = add_account("cy", :curator)
  expect curator.put("/master", json.object().text("day", samples.master_day).finish()).status()
    == 204
  expect save(curator, samples.master_records().reversed()).int_at("added") == 8
  curator
}

// Adds four stories to the sample records, and returns their curator. The first two share Acme, and
// the others share Bolt.
pub fn set_up_stories() -> TestClient {
  curator = set_up_master()
  expect put_story(curator, "dispute", ["case-1"]).status() == 204   // It needs 4 records.
  expect put_story(curator, "soon", ["invoice-2"]).status() == 204   // It needs 3.
  expect put_story(curator, "question", ["case-2"]).status() == 204  // It needs 2.
  expect put_story(curator, "bolt", ["customer-bolt"]).status() == 204
  curator
}

// Has Ann make a demo of some of those stories. Returns their curator, Ann and the demo's path.
pub fn set_up_demo(names: [Str], size_limit: Int = 20) -> (TestClient, TestClient, Text) {
  (cy, ann) = (set_up_stories(), add_account("ann", :presenter))
  (cy, ann, demo_of(ann, names, size_limit))
}
