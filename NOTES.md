# Notes

## Open questions about the spec

- **Does a reset move a pinned record's dates?** Here it does, by the days since the demo was made or
  last reset. Left where they were, they would drift away from the fresh records that they're related
  to. Nothing else in a kept record changes. That goes for a date that the presenter typed too, which
  in a week-old demo moves by a week, and may land in the future. So a reset with `keep_dates=true`
  moves nothing, and copies the fresh records to the demo's old day.
- **Is a record that a pinned one requires kept as the presenter left it, or copied afresh?** It's
  kept as it was left, since the pinned edit may depend on it.
- **Whose "today"?** The date in UTC.
- **What does the size limit count?** Records, each once, however many stories share it.
- **When does a demo stop being live?** When its presenter deletes it. Demos don't expire.

## Rules that must always hold

1. My demo never refers to a record in the master or in another tenant, or to one that's missing.
2. The days between any two dates in my demo are exactly those in the master, and what was overdue
   there is overdue today.
3. A reset keeps every record that I pinned, and all that it requires.
4. A story is in my demo whole or not at all, and it's only left out if it can't fit.
5. My demo never holds more records than the limit that I chose.
6. Nobody else can read or change my demo's records, and nothing that I do changes the master.
7. As a curator, I see each live demo that uses a story which has changed since it was copied, and
   no others.
