// Inputs and refusals that the master's routes and the demos' have in common.
import error
import time { Date }
import server/http
import server/owned
import ./record { Kind, Record, is_near }

// Reads a list's `after` and `limit` from the query string.
pub type Paging = owned.Wanted<200>

pub data RecordFilter { kind: Kind? = none }
pub RecordFilter is http.Query

pub fn RecordFilter.key_prefix(self) -> Str {
  if @kind is some(kind) { kind.prefix } else { "" }
}

// Fails unless the record may join a dataset whose dates are as of `day`. `has_parent` says whether
// that dataset has the record's parent, and `path` is where the record is in the request's body.
pub fn check_record(new: Record, day: Date, has_parent: Bool, path: Str = "") {
  claim if succeeds { is_near(new, day) and (new.parent is none or has_parent) }

  match new.fault(day) {
    some(:wrong_parent) => {
      reason = error.new(422, "doesn't suit a record of kind {new.kind()}", code: "wrong_parent")
      fail error.with_field(reason, "{path}parent")
    }
    some(:date_too_far) => {
      reason =
        error.new(422, "has a date over 100 years from its dataset's day", code: "date_too_far")
      fail error.with_field(reason, "{path}key")
    }
    none => if new.parent is not none and not has_parent { fail no_such_record("{path}parent") }
  }
}

pub fn no_such_record(field: Str) -> error.Error {
  error.with_field(error.new(422, "there's no such record", code: "no_such_record"), field)
}

pub fn repeated(field: Str) -> error.Error {
  error.with_field(error.new(422, "names something twice", code: "repeated"), field)
}

pub fn still_required() -> error.Error {
  error.conflict("another record refers to this one", code: "required")
}
