// Curators see which live demos use stories that have since changed. A story gets a new revision
// whenever its copy would differ, and a demo remembers the revisions that it was filled from. A
// reset or a change that keeps an old copy of a record marks each story that it copies in and that
// needs that record.
import json { Json }
import sql { Row, Sql }
import time { Date }
import server/db { Page }
import server/http { Staff }
import server/verbs { Verbs }
import ./access { Login }
import ./requests { Paging }
import ./stories { StoryName }

pub fn add_routes(edit router: http.Router<Login>) {
  router.read("GET /stale-demos", list_stale_demos)
}

data StaleDemo is Json, Row {
  id: Int,
  name: Text,
  presenter_id: Int,
  presenter: Text,
  day: Date,
  changed_stories: List<Text>,
}

data StoryFilter is http.Query { story: StoryName? = none }

// Whether a demo's `choice` is stale, in a statement that left joins it to its `story`. A story
// that has been deleted has no revision, so it counts as changed.
pub const is_stale: Sql = """
  choice.status = 'included'
    and (choice.has_old_copy or story.revision is distinct from choice.revision)
  """

fn list_stale_demos(curator: Staff<Login>, filter: StoryFilter, paging: Paging) -> Page<StaleDemo> {
  var rows: sql.Rows<StaleDemo> = """
    select demo.id, demo.name, demo.presenter_id, presenter.name as presenter, demo.day,
      array_agg(choice.name order by choice.position) as changed_stories
    from {access.demos_for_curator(curator)} demo
    join {access.account_names(curator)} presenter on presenter.id = demo.presenter_id
    join {access.choices_for_curator(curator)} choice on choice.demo_id = demo.id
    left join {access.stories()} story on story.name = choice.name
    where {is_stale}
    group by demo.id, demo.name, demo.presenter_id, presenter.name, demo.day
    """
  if filter.story is some(name) { rows = rows.where("{name} = any(changed_stories)") }
  db.page<StaleDemo>(rows, "id", paging.page())
}
