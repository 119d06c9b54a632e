# Notes

## Open questions about the spec

None.

## Rules that must always hold

1. My demo never refers to a record in the master or in another tenant, or to one that's missing.
2. The days between any two dates in my demo are exactly those in the master, and what was overdue
   there is overdue today. Days passing never change the days between its dates, or what's overdue.
   Only my edits and old copies make them differ from the master's.
3. A reset keeps every record that I pinned, and all that it requires. Each reads exactly the same
   just after the reset as just before it.
4. A story comes into my demo whole or not at all. It's only left out if it can't fit, or if it needs
   the key of a record that I added under another parent than the master's.
5. My demo never holds more records than the limit that I chose.
6. Nobody else can read or change my demo's records, and nothing that I do changes the master. There
   are two exceptions:
   - By rule 7, whether my demo is on the stale list depends on whether it kept an old copy, and on
     whether its records left a story out. A curator can learn that much of them.
   - An admin can replace my token and use the new one. Mine then stops working.
7. As a curator, I see each live demo that uses a story which has changed since it was copied, or
   which was copied in beside an old copy of a record that it needs, and no others.
8. A record that's in my demo both before and after a change reads exactly the same, and a change
   never removes one that I pinned or added.
9. A preview changes nothing, and tells me exactly what the change would do.
10. A restored record reads just as it would in a new demo made today, apart from its pin.
11. Restoring one record never undoes what I did to another.
12. An older version never starts on a database whose demos it would damage.
13. A restore never takes a record that I added for the master's, if the two have different parents.
14. How long my reset takes doesn't depend on how small other demos are.

## Other rules

- The master's day has to be set before it gets records, and can't change while it has any.
- A record is overdue from the day after `due_on` until `closed_on`.
- The size limit counts records, each once, however many stories share it.
- A demo is live until its presenter deletes it.
- Stories are tried in the order chosen, after the kept records, at every reset. One that's left out
  doesn't stop a later one, and a demo that no story fits is made empty.
- A kept record stays with its edits, even if it's only required by a pinned one, or its story is left
  out or deleted. It stands in for the master's record with the same key, so a curator's change to
  that doesn't reach the demo while it's kept.
- A story is `key_taken` by rule 4 even if it's also too large. In a reset, only the records that are
  kept can take a key. A presenter's record with the master's parent stands in for the master's.
- A reset copies stories as they are now. A story is stale until a reset, or a change that drops it,
  so deleting or restoring an old copy makes no difference. `is_stale` is true exactly when the stale
  list names it.
- A change that sends `stories` or `size_limit`, even as they were, drops stories, checks the limit,
  and then tries each listed story that isn't included. It never pushes out or refreshes one that is.
- A dropped story takes away what it needed in the master when it was last copied in, apart from what's
  pinned, added, needed in the same way by a story that stays, or required by a record that stays.
  Nothing else goes, so a record that outlasts its story is there until it's deleted, a reset, or the
  drop of another story that needed it.
- A story that a change brings in uses the records that the demo held before the request, with all
  that they require, and those count toward the fit. It's stale at once if it needs an old copy.
- A change's refusals come in this order: 400, 404, `repeated`, `no_such_story`, `reset_first` and
  `over_limit`. A field that's null gets 400, and an empty object changes nothing.
- A demo that hasn't been made or reset since the migration `add_story_needs` can't drop an included
  story, even one that a change brought in. Restoring any key that it doesn't hold gets `reset_first`.
- A restore makes a fresh copy of one record, and keeps its pin, the demo's `day` and each story's
  status. Any copy that the demo holds can be restored, even one that no story needs. A deleted record
  comes back, unpinned, only if an included story needed it when that story was last copied in.
- A record that the presenter added, or that the master no longer has, can't be restored.
- A restore's refusals come in this order: 404 for the demo or a malformed key, `reset_first`, 404 for
  the key, `no_original`, `key_taken`, `parent_missing` and `demo_full`.
- A restore is `key_taken` by rule 13 however far up the master's chain the key is, and whether or not
  the demo holds the record. Otherwise the record goes under whichever of the demo's records has its
  parent's key, even one that the presenter added, or a copy that they moved to another customer.
- A restore copies in no parent, and a full demo refuses a deleted record.
- A preview waits its turn as a write does, and ignores `idempotency-key`.
- A story changes when the records that it needs change, even if they're changed back, or when it's
  deleted. Its title and description don't count. A story that a demo left out doesn't make it stale.
- A curator sees a stale demo's name, presenter, day and changed stories, and none of its records.
- A record can't be deleted while another refers to it, a story lists it or it's pinned. Its key
  can't be changed. A presenter's own records count toward the demo's limit.
- A date has to be within 100 years of the master's day, or in a demo of today, and the master's day
  in the years 1900 to 2999.
- An account's writes take turns, and so do all curators' writes to the master, which also wait for
  the demos and records that are being copied. A write that has waited 20 s behind its own account's
  gets 429.
- Once a token has been replaced, nothing more is saved with it, even by a write that was under way.
- No route lists or closes accounts. To end one, an admin replaces its token and keeps the new one. Its
  demos stay live until someone deletes them with that token.
- In a demo from before the migration `mark_old_copies`, a record that the presenter had added by then
  counts as a copy, for rules 4, 7 and 8 and for a restore, and a date that they had typed is as of the
  demo's `day`. A copy whose original was being changed during its last reset may count as fresh.
- A version from the upgrade that added changes onward tracks demos as this one does, and so still
  starts on this one's database.
- Quotas: 100,000 master records, 1,000 in a batch; 1,000 stories, each listing up to 250 records; 100
  demos for each presenter, each of up to 20 stories and 5,000 records. A key or a story's name has up
  to 64 characters, a title 200, and notes or a description 2,000 bytes.
