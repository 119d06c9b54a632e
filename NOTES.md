# Notes

## Open questions about the spec

- **May the stale list show anything of a demo's records?** Rule 7 makes it. After a reset, whether a
  demo is listed depends on whether it kept an old copy, and on whether its kept records crowded a
  story out. So a curator who changes a record can learn that a demo keeps it. Here that's allowed,
  and nothing else about a demo's records shows.
- **Does rule 6 hold against an admin?** No route shows them another's demo, but they can replace a
  presenter's token and use the new one. Here that's allowed, and the presenter's own token stops
  working.
- **How does someone lose their account?** The spec doesn't say. Here an admin replaces its token, and
  keeps the new one to themselves. Its demos stay live, and so can stay on the stale list, until
  someone deletes them with that token. No route lists accounts, so any that a leaked admin's token
  added can only be found in the database. The alternative is routes that list and close accounts.

The next three are about demos from before the migration `mark_old_copies`.

- **Is a record that the presenter had added a copy?** Nothing recorded which those were, so here it
  counts as one, like the demo's other records. That only shows if an included story needs a master
  record with its key, which was added or changed after the demo's last reset before the upgrade.
- **What day is a date that the presenter had typed as of?** Nothing recorded when it was typed, so
  here it's as of the demo's `day`. One that was typed a week after that reads a week later than it
  would if it were typed now, until it's sent again.
- **Is a copy old if its original was being changed during the demo's last reset?** By rule 7 it is,
  but the migration can take it for fresh, and nothing is left to tell by. The demo is listed until
  its next reset, and then drops off even if it keeps that copy. The alternative is to count every
  copy from before the upgrade as old, which would list demos that are up to date.

## Rules that must always hold

1. My demo never refers to a record in the master or in another tenant, or to one that's missing.
2. The days between any two dates in my demo are exactly those in the master, and what was overdue
   there is overdue today. Days passing never change the days between its dates, or what's overdue.
   Only my edits and old copies make them differ from the master's.
3. A reset keeps every record that I pinned, and all that it requires. Each reads exactly the same
   just after the reset as just before it.
4. A story is in my demo whole or not at all, and it's only left out if it can't fit.
5. My demo never holds more records than the limit that I chose.
6. Nobody else can read or change my demo's records, and nothing that I do changes the master.
7. As a curator, I see each live demo that uses a story which has changed since it was copied, or
   that holds an old copy of a record that one of its included stories needs, and no others.

## Other rules

- The master's day has to be set before it gets records, and can't change while it has any.
- A record is overdue from the day after `due_on` until `closed_on`.
- The size limit counts records, each once, however many stories share it.
- A demo is live until its presenter deletes it.
- Stories are tried in the order chosen, after the kept records, at every reset. One that's left out
  doesn't stop a later one, and a demo that no story fits is made empty.
- A kept record stays with its edits, even if it's only required by a pinned one, or its story is left
  out or deleted. It stands in for the master's record with the same key, so a curator's change to
  that doesn't reach the demo while it's kept.
- A reset copies stories as they are now. Only a reset takes a demo off the stale list, so deleting
  an old copy doesn't.
- A story changes when the records that it needs change, even if they're changed back, or when it's
  deleted. Its title and description don't count. A story that a demo left out doesn't make it stale.
- A curator sees a stale demo's name, presenter, day and changed stories, and none of its records.
- A record can't be deleted while another refers to it, a story lists it or it's pinned. Its key
  can't be changed. A presenter's own records count toward the demo's limit.
- A date has to be within 100 years of the master's day, or in a demo of today, and the master's day
  in the years 1900 to 2999.
- An account's writes take turns, and so do all curators' writes to the master, which also wait for
  the demos that are being copied. A write that has waited 20 s behind its own account's gets 429.
- Once a token has been replaced, nothing more is saved with it, even by a write that was under way.
- Quotas: 100,000 master records, 1,000 in a batch; 1,000 stories, each listing up to 250 records; 100
  demos for each presenter, each of up to 20 stories and 5,000 records. A key or a story's name has up
  to 64 characters, a title 200, and notes or a description 2,000 bytes.
