// A story is a list of master records that a curator has picked, such as an overdue invoice and the
// complaint about it. It also needs whatever those records require.
import error
import json { Json }
import sql { Row }
import server/db { Page, Tx }
import server/http { SignedIn }
import server/row
import server/verbs { Verbs }
import ./access { Curator, Login }
import ./dataset { Dataset }
import ./master
import ./record { Notes, RecordKey, Title }
import ./requests { Paging }

const max_stories = 1_000

pub fn add_routes(edit router: http.Router<Login>) {
  router.read("GET /stories", list_stories)
  router.query("GET /stories/:name", show_story)
  router.change("PUT /stories/:name", save_story)
  router.change("DELETE /stories/:name", delete_story)
}

pub type StoryName = Text where record.is_slug(it), "must be 1 to 64 of a-z, 0-9 and -"

data Story is Json { name: Text, title: Text, description: Text }
Story is Row { keyed_by = ["name"] }

pub fn exists(edit tx: Tx, name: StoryName) -> Bool {
  tx.find<Story>(access.stories(), name) is not none
}

fn listed_keys(edit tx: Tx, name: StoryName) -> List<RecordKey> {
  tx.all<RecordKey>("select key from {access.story_records()} where story = {name} order by key")
}

pub data Contents {
  revision: Int,
  slice: Dataset,  // All the records that the story needs.
}

pub fn find_contents(edit tx: Tx, name: StoryName) -> Contents? {
  revision = try tx.one<Int>("select revision from {access.stories()} where name = {name}")
  Contents { revision, slice: master.slice(edit tx, listed_keys(edit tx, name)) }
}

// Gives a new revision to each story that needs one of these master records, which have just been
// changed. That includes a story that lost records when one of these got another parent, since it
// still needs the one that did.
pub fn revise_those_needing(curator: Curator, edit tx: Tx, changed: [RecordKey]) {
  var affected = List<RecordKey>(), generation = copy changed
  while not generation.is_empty() {
    affected.extend(generation)
    generation = tx.all<RecordKey>(
      "select key from {access.master_records()} where parent = any({generation})"
    )
  }

  tx.execute("""
    update {access.stories_for_curator(curator)} set revision = default
    where name in (select listing.story from {access.story_records()} listing where listing.key = any({affected}))
    """)
}

fn list_stories(_: SignedIn<Login>, paging: Paging) -> Page<Story> {
  db.page<Story>(access.stories(), "name", paging.page())
}

data StoryView is Json {
  name: Text,
  title: Text,
  description: Text,
  records: List<RecordKey>,
  size: Int,  // With all that those records require.
}

fn show_story(_: SignedIn<Login>, edit tx: Tx, name: StoryName) -> StoryView {
  Story { title, description, .. } = error.found(tx.find<Story>(access.stories(), name))
  records = listed_keys(edit tx, name)
  StoryView { name, title, description, records, size: master.slice(edit tx, records).records.size }
}

type ListedKeys = List<RecordKey> where 1 <= it.size <= 250
data NewStory is Json { title: Title, description: Notes = "", records: ListedKeys }
data Listing is Row { story: Text, key: Text }

fn save_story(curator: Curator, edit tx: Tx, name: StoryName, new: NewStory) {
  if Set.of(new.records).size < new.records.size { fail requests.repeated("records") }
  stored = master.find_records(edit tx, new.records)
  if new.records.find_where(key => not stored.has(key)) is some(at) {
    fail requests.no_such_record("records[{at}]")
  }

  stories = access.stories_for_curator(curator)
  before = find_contents(edit tx, name)
  if before is none and row.required(tx.one<Int>("select count(*) from {stories}")) >= max_stories {
    fail error.conflict("there can be {max_stories} stories", code: "over_quota")
  }

  tx.execute("""
    insert into {stories} (name, title, description) values ({name}, {new.title}, {new.description})
    on conflict (name) do update set title = excluded.title, description = excluded.description
    """)

  listings = access.story_records_for_curator(curator)
  tx.execute("delete from {listings} where story = {name}")
  _ = tx.insert_all(listings, new.records.map(key => Listing { story: name, key }))

  // A title or a description isn't copied, so only the records count as a change.
  if before is some(contents) and contents.slice != master.slice(edit tx, new.records) {
    tx.must_change("update {stories} set revision = default where name = {name}")
  }
}

fn delete_story(curator: Curator, edit tx: Tx, name: StoryName) {
  tx.must_change("delete from {access.stories_for_curator(curator)} where name = {name}")
}
