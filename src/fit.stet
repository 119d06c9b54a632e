// Whether records of the master can come into a demo. Resets, changes and restores share this.
import ./dataset { Dataset }
import ./record { Record, RecordKey }

// What became of a story that was tried.
pub type Outcome = included | key_taken | too_large

// Presenters number their records as curators do, so one of their own may have a key that's needed.
// It can only stand in for the master's record if it has the same parent.
pub fn takes_key(own: Record, needed: Dataset) -> Bool {
  needed.records.get(own.key) is some(original) and own.parent != original.parent
}

// `own` has the keys of the records that the presenter added. Only those that are held count.
pub fn is_key_taken(story: Dataset, held: Dataset, own: [RecordKey]) -> Bool {
  claim result == clashes(story, held.records, own)

  own.any(key => held.records.get(key) is some(each) and takes_key(each, story))
}

pub spec fn clashes(story: Dataset, held: Map<RecordKey, Record>, own: [RecordKey]) -> Bool {
  any key, original in story.records {
    own.has(key) and held.has(key) and held[key].parent != original.parent
  }
}
