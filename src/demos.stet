// A demo is a presenter's private tenant, filled with copies of the stories that they chose.
// resets.stet makes and resets one, changes.stet changes one, and demo_records.stet and
// restores.stet work on one record at a time.
import error
import json { Json }
import sql { Row }
import time { Date, days_between }
import server/db { Page, Tx }
import server/http
import server/row
import server/row_ids { Id }
import server/verbs { Verbs }
import ./access { Demos, Login, Presenter }
import ./choices { ChosenStory }
import ./record { Record, is_mid_calendar, is_moved, is_near }
import ./requests { Paging }

pub fn add_routes(edit router: http.Router<Login>) {
  router.query("GET /demos", list_demos)
  router.query("GET /demos/:id", show)
  router.change("DELETE /demos/:id", delete_demo)
}

pub fn today() -> Date { time.date(Clock.now()) }

pub type SizeLimit = Int where 1 <= it <= 5_000

pub data Demo {
  id: Id<Demos>,
  name: Text,
  size_limit: Int,
  day: Date,  // When it was made or last reset.
}

pub Demo is Json
pub Demo is Row

// A demo's dates are stored as of its day, but its presenter reads and sends them as of today. So
// each record goes through one of these two, and a request takes `today` from the clock just once.

pub fn Demo.shown(self, stored: Record, today: Date) -> Record {
  claim if succeeds { is_moved(result, stored, days_between(@day, today)) }
  claim if is_near(stored, @day) and is_mid_calendar(today) { succeeds }

  stored.moved(days_between(@day, today)) catch _ { fail near_end_of_calendar() }
}

pub fn Demo.to_store(self, sent: Record, today: Date) -> Record {
  claim if succeeds { is_moved(sent, result, days_between(@day, today)) }
  claim if is_near(sent, today) and is_mid_calendar(@day) { succeeds and is_near(result, @day) }

  sent.moved(days_between(today, @day)) catch _ { fail near_end_of_calendar() }
}

pub fn near_end_of_calendar() -> error.Error {
  error.other("the clock is near the end of the calendar")
}

// Someone else's demo gets 404, as if it didn't exist.
pub fn find(presenter: Presenter, edit tx: Tx, id: Int) -> Demo {
  error.found(tx.find<Demo>(access.demos_for_presenter(presenter), id))
}

pub fn count_records(presenter: Presenter, edit tx: Tx, id: Int) -> Int {
  row.required(tx.one<Int>("select count(*) from {access.records_for_presenter(presenter, id)}"))
}

// Whether it's known what each included story needed. That wasn't recorded before the migration
// add_story_needs, so a demo from then has to be reset first.
pub fn has_all_needs(presenter: Presenter, edit tx: Tx, demo: Demo) -> Bool {
  row.required(
    tx.one<Bool>(
      "select has_all_needs from {access.demos_for_presenter(presenter)} where id = {demo.id}"
    )
  )
}

// ## Showing and deleting

pub data DemoView {
  id: Id<Demos>,
  name: Text,
  size_limit: Int,
  size: Int,
  day: Date,
  stories: List<ChosenStory>,
}

pub DemoView is Json
pub DemoView is row_ids.Searchable { skip stories }  // They last as long as their demo.

pub fn show(presenter: Presenter, edit tx: Tx, id: Int) -> DemoView {
  demo = find(presenter, edit tx, id)
  DemoView {
    id: demo.id,
    name: demo.name,
    size_limit: demo.size_limit,
    size: count_records(presenter, edit tx, id),
    day: demo.day,
    stories: choices.show(presenter, edit tx, id),
  }
}

fn list_demos(presenter: Presenter, edit tx: Tx, paging: Paging) -> Page<Demo> {
  tx.page<Demo>(access.demos_for_presenter(presenter), "id", paging.page())
}

// Its records go with it, pinned or not.
fn delete_demo(presenter: Presenter, edit tx: Tx, id: Int) {
  tx.must_change("delete from {access.demos_for_presenter(presenter)} where id = {id}")
}
