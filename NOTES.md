# Notes

## Open questions about the spec

None.

## Rules that must always hold

1. My demo never refers to a record in the master or in another tenant, or to one that's missing.
2. The days between any two dates in my demo are exactly those in the master, and what was overdue
   there is overdue today. Days passing never change the days between its dates, or what's overdue.
   Only my edits and old copies make them differ from the master's.
3. A reset keeps every record that I pinned, and all that it requires. Each reads exactly the same
   just after the reset as just before it.
4. A story comes into my demo whole or not at all. It's only left out if it can't fit, or by rule 11.
5. My demo never holds more records than the limit that I chose.
6. Nobody else can read or change my demo's records, and nothing that I do changes the master. There
   are two exceptions:
   - By rule 7, whether my demo is on the stale list depends on whether it kept an old copy, and on
     whether its records left a story out. A curator can learn that much of them.
   - An admin can replace my token and use the new one. Mine then stops working.
7. As a curator, I see each live demo that uses a story which has changed since it was copied, or
   which was copied in beside an old copy of a record that it needs, and no others.
8. A record that's in my demo both before and after a change reads exactly the same, and a change
   never removes one that I pinned or added.
9. A preview changes nothing, and tells me exactly what the change would do.
10. A restored record reads just as it would in a new demo made today, apart from its pin, and
    restoring it never undoes what I did to another.
11. A reset, a change or a restore never takes a record that I added for the master's, if the two have
    different parents.
12. An older version never starts on a database whose demos it would damage.
13. How long my reset takes doesn't depend on how small other demos are.

## Other rules

- The master's day has to be set before it gets records, and can't change while it has any.
- A date has to be within 100 years of the master's day, or in a demo of today, and the master's day
  in the years 1900 to 2999.
- A record can't be deleted while another refers to it, a story lists it or it's pinned. Its key
  can't be changed.
- The size limit counts each record once, however many stories share it, and counts the presenter's own.
- A demo is live until its presenter deletes it.
- A change's refusals come in this order: 400, 404, `repeated`, `no_such_story` and `over_limit`. A
  field that's null gets 400, and an empty object changes nothing.
- A story's title and description don't count as a change to it, but a record that's changed back does.
- A curator sees a stale demo's name, presenter, day and changed stories, and none of its records.
- An account's writes and previews take turns, and so do all curators' writes to the master, which also
  wait for the demos and records that are being copied. A write that has waited 20 s behind its own
  account's gets 429.
- Once a token has been replaced, nothing more is saved with it, even by a write that was under way.
- No route lists or closes accounts. To end one, an admin replaces its token and keeps the new one. Its
  demos stay live until someone deletes them with that token.
- Quotas: 100,000 master records, 1,000 in a batch; 1,000 stories, each listing up to 250 records; 100
  demos for each presenter, each of up to 20 stories and 5,000 records. A key or a story's name has up
  to 64 characters, a title 200, and notes or a description 2,000 bytes.
