// The stories that a demo lists, and what became of each when it was last tried.
import error
import json { Json }
import sql { Row }
import time { Date }
import server/db { Tx }
import ./access { Presenter }
import ./dataset { Dataset }
import ./fit { Outcome }
import ./record { RecordKey }
import ./requests
import ./stale
import ./stories { StoryName }

// ## Checking a list

pub type StoryNames = List<StoryName> where 1 <= it.size <= 20

pub fn check_no_repeats(names: [StoryName]) {
  if Set.of(names).size < names.size { fail requests.repeated("stories") }
}

// A story that the demo already lists may have been deleted.
pub fn check_exist(presenter: Presenter, edit tx: Tx, names: [StoryName], listed: [StoryName]) {
  access.hold_master(presenter, edit tx)  // So a story that's found here is still there to copy.
  if names.find_where(name => not listed.has(name) and not stories.exists(edit tx, name))
      is some(at) {
    fail no_such_story(at)
  }
}

fn no_such_story(at: Int) -> error.Error {
  error.with_field(error.new(422, "there's no such story", code: "no_such_story"), "stories[{at}]")
}

// ## Showing

pub type Status = included | too_large | deleted | key_taken
pub Status is Json
pub Status is Row

pub data ChosenStory { name: StoryName, status: Status, is_stale: Bool }
pub ChosenStory is Json
ChosenStory is Row

pub fn show(presenter: Presenter, edit tx: Tx, demo_id: Int) -> List<ChosenStory> {
  tx.all<ChosenStory>("""
    select choice.name, choice.status, {stale.is_stale} as is_stale
    from {access.choices_for_presenter(presenter, demo_id)} choice
    left join {access.stories()} story on story.name = choice.name
    order by choice.position
    """)
}

pub fn listed_names(presenter: Presenter, edit tx: Tx, demo_id: Int) -> List<StoryName> {
  show(presenter, edit tx, demo_id).map(chosen => copy chosen.name)
}

// ## Trying stories

// A story that's to be tried, as the master has it now.
pub data Candidate {
  name: StoryName,
  revision: Int?,          // A deleted story has none.
  slice: Frozen<Dataset>,  // The records that it needs, which are shared with the planner.
}

// No curator can change these until the commit.
pub fn load_candidates(
  presenter: Presenter,
  edit tx: Tx,
  names: [StoryName],
  day: Date,
) -> List<Candidate> {
  access.hold_master(presenter, edit tx)
  names.map(name => match take stories.find_contents(edit tx, name) {
    some(found) => Candidate { name, revision: found.revision, slice: Frozen.of(take found.slice) }

    // A deleted story needs no records, so it makes no difference to the plan.
    none => Candidate { name, revision: none, slice: Frozen.of(Dataset.empty(day)) }
  })
}

// What's saved about a story that was tried, which with the demo's day is all that it tells a
// curator.
pub data Choice {
  name: Text,
  status: Status,
  revision: Int?,
  // When it came in, the demo had an old copy of a record that it needs.
  has_old_copy: Bool = false,
  needed: List<RecordKey> = [],  // If it's included, the records that it needed then.
}

Choice is Row

table status_of(revision: Int?, outcome: Outcome) -> Status {
  none | _          => :deleted
  _    | :included  => :included
  _    | :key_taken => :key_taken
  _    | :too_large => :too_large
}

// `outcomes` is the planner's answer for these candidates.
pub fn after_trying(
  tried: [Candidate],
  outcomes: [Outcome],
  old_copies: [RecordKey],
) -> List<Choice> {
  proved require tried.size == outcomes.size

  claim result.size == tried.size
  claim every at, choice in result {
    choice.name == tried[at].name
      and choice.revision == tried[at].revision
      and (choice.status == :deleted) == (tried[at].revision is none)
      and (choice.status == :included)
        == (tried[at].revision is not none and outcomes[at] == :included)
      and (choice.status == :key_taken)
        == (tried[at].revision is not none and outcomes[at] == :key_taken)
      and choice.has_old_copy == any key, _ in tried[at].slice.records { old_copies.has(key) }
  }

  claim every at, choice in result {
    if choice.status == :included { choice.needed == tried[at].slice.records.keys() }
  }

  List.filled_by(tried.size, at => {
    (story, outcome) = (tried[at], outcomes[at])
    Choice {
      name: story.name,
      status: status_of(story.revision, outcome),
      revision: story.revision,
      has_old_copy: old_copies.any(key => story.slice.records.has(key)),
      needed: if outcome == :included { story.slice.records.keys() } else { [] },
    }
  })
}

// ## Loading and saving

pub fn load_included(presenter: Presenter, edit tx: Tx, demo_id: Int) -> List<Choice> {
  tx.all<Choice>(
    "select * from {access.choices_for_presenter(presenter, demo_id)} where status = 'included'"
  )
}

data Placed is Row { position: Int, choice: Choice }

fn in_order_of(names: [StoryName], choices: [Choice]) -> List<Placed> {
  claim result.size == names.size
  claim every at, placed in result {
    placed.position == at and placed.choice.name == names[at] and choices.has(placed.choice)
  }

  List.filled_by(names.size, at => Placed {
    position: at,
    choice: choices.first_where(choice => choice.name == names[at])
      else panic("each listed story has a choice"),
  })
}

// Replaces the demo's list with `names`. `choices` has one for each of those, in any order.
pub fn save(
  presenter: Presenter,
  edit tx: Tx,
  demo_id: Int,
  names: [StoryName],
  choices: [Choice],
) {
  rows = access.choices_for_presenter(presenter, demo_id)
  tx.execute("delete from {rows}")
  _ = tx.insert_all(rows, in_order_of(names, choices))
}
