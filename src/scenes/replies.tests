// Helpers that read a reply as a short text, to compare.
import json
import server/scenarios { Reply }
import ../record { Record }

// The given field of each item in one of a reply's lists.
pub fn listed(reply: Reply, list: Str, field: Str) -> Text {
  List
    .filled_by(Size(reply.int_at("{list}.size")), at => reply.text_at("{list}.{at}.{field}"))
    .join(" ")
}

pub fn refusal(reply: Reply) -> Text { "{reply.status()} {reply.text_at("code")}" }

pub fn statuses_in(reply: Reply) -> Text { listed(reply, "stories", "status") }

// The keys that a change added and removed.
pub fn difference(reply: Reply) -> Text {
  (added, removed) = (reply.json_at("added"), reply.json_at("removed"))
  "+{added} -{removed}".replace(`"`, "")
}

pub fn dates_in(reply: Reply) -> Text {
  shown = json.decode<Record>(reply.body)
  var text = "opened {shown.opened_on}"
  if shown.due_on is some(date) { text.add(", due {date}") }
  if shown.closed_on is some(date) { text.add(", closed {date}") }
  if reply.json_at("is_overdue") == "true" { text.add(", overdue") }
  text
}
