// Helpers that call the server. One that returns nothing expects its calls to succeed.
import json
import server/scenarios { Reply, TestClient, as_user }
import ../access { Role }
import ../main { admin_token }
import ../record { Record, RecordKey, Title }
import ../samples { sample }
import ./clock { from_today }
import ./replies { dates_in, listed, refusal }
import ./stored { everything_in_demos }

// ## Accounts

pub fn with_token(name: Str, token: Str) -> TestClient {
  as_user(name).with_header("authorization", "Bearer {token}")
}

pub fn admin() -> TestClient { with_token("admin", admin_token) }

pub fn add_account(name: Str, role: Role) -> TestClient {
  body = json.object().text("name", name).text("role", role.name).finish()
  id = admin().post("/accounts", body).int_at("id")
  with_token(name, admin().post("/accounts/{id}/token", "").text_at("token"))
}

// ## What a curator does

pub fn save(curator: TestClient, records: [Record]) -> Reply {
  curator.post("/master/records", json.object().put("records", records).finish())
}

pub fn retitle(curator: TestClient, key: Str, title: Title = "Retitled") -> Reply {
  save(curator, [Record { ..sample(key), title }])
}

pub fn in_master(curator: TestClient, key: Str) -> Record {
  json.decode<Record>(curator.get("/master/records/{key}").body)
}

pub fn put_story(curator: TestClient, name: Str, keys: [Str], title: Str = "A story") -> Reply {
  curator.put("/stories/{name}", json.object().text("title", title).put("records", keys).finish())
}

// Each stale demo's id and changed stories.
pub fn stale_demos(curator: TestClient, query: Str = "") -> Text {
  reply = curator.get("/stale-demos{query}")
  List
    .filled_by(Size(reply.int_at("items.size")), at => {
      "{reply.int_at("items.{at}.id")}{reply.json_at("items.{at}.changed_stories")}"
    })
    .join(" ")
}

// ## A presenter's demos

pub fn create_demo(presenter: TestClient, names: [Str], size_limit: Int = 20) -> Reply {
  body = json.object().text("name", "Monday's call").int("size_limit", size_limit)
  presenter.post("/demos", body.put("stories", names).finish())
}

// Returns the new demo's path.
pub fn demo_of(presenter: TestClient, names: [Str], size_limit: Int = 20) -> Text {
  "/demos/{create_demo(presenter, names, size_limit).int_at("id")}"
}

pub fn reset(presenter: TestClient, demo: Str) -> Reply { presenter.post("{demo}/reset", "") }

// The body of a change.
pub fn listing(names: [Str], size_limit: Int? = none) -> Text {
  body = json.object().put("stories", names)
  if size_limit is some(limit) { body.int("size_limit", limit).finish() } else { body.finish() }
}

pub fn preview(presenter: TestClient, demo: Str, body: Str) -> Reply {
  presenter.post("{demo}/preview", body)
}

// ## A demo's records

pub fn keys_in(presenter: TestClient, demo: Str, query: Str = "") -> Text {
  listed(presenter.get("{demo}/records{query}"), "items", "key")
}

pub fn title_in(presenter: TestClient, demo: Str, key: Str) -> Text {
  presenter.get("{demo}/records/{key}").text_at("title")
}

// A record's dates as its presenter reads them, and whether it's overdue.
pub fn dates(presenter: TestClient, demo: Str, key: Str) -> Text {
  dates_in(presenter.get("{demo}/records/{key}"))
}

pub fn pin(presenter: TestClient, demo: Str, key: Str) -> Reply {
  presenter.put("{demo}/records/{key}/pin", "")
}

pub fn unpin(presenter: TestClient, demo: Str, key: Str) -> Reply {
  presenter.delete("{demo}/records/{key}/pin")
}

pub fn add_record(presenter: TestClient, demo: Str, new: Record) -> Reply {
  presenter.post("{demo}/records", json.encode(new))
}

pub fn add_own(presenter: TestClient, demo: Str, key: RecordKey, parent: RecordKey) {
  own = Record { key, parent, title: "Mine", opened_on: from_today(0) }
  expect add_record(presenter, demo, own).status() == 201
}

pub fn move_under(presenter: TestClient, demo: Str, key: Str, parent: Str) {
  body = json.object().text("parent", parent).finish()
  expect presenter.patch("{demo}/records/{key}", body).status() == 204
}

pub fn call_it_prospect(ann: TestClient, demo: Str) {
  expect ann.patch("{demo}/records/customer-acme", `{"title":"Prospect"}`).status() == 204
}

pub fn delete_all(presenter: TestClient, demo: Str, keys: [Str]) {
  for key in keys {
    expect presenter.delete("{demo}/records/{key}").status() == 204
  }
}

pub fn restore(presenter: TestClient, demo: Str, key: Str) -> Reply {
  presenter.post("{demo}/records/{key}/restore", "")
}

// Returns the refusal and any keys that its `error` names, once it has checked that nothing was
// saved.
pub fn refused_restore(presenter: TestClient, demo: Str, key: Str) -> Text {
  before = everything_in_demos()
  reply = restore(presenter, demo, key)
  expect everything_in_demos() == before
  if reply.status() == 404 { return "404" }
  named = reply.text_at("error").words().filter(word => RecordKey.of(word) is not none)
  refusal(reply) + named.map(word => " {word}").join("")
}
