# Reviews

## 2027-01-09, of ac2ebd5

**No bug found.** I ran the built server on Postgres, and tried:

- Odd text, dates, bodies, paths and cursors; a record's and a demo's routes as a stranger, a curator
  and an admin; and repeats with an `idempotency-key`.
- 332 random runs of 120 steps, against a model written for this review. They mixed edits, pins,
  resets, changes, previews and restores with a curator's changes. Every record, status and refusal
  agreed, and so did the stale list.
- 24 callers at once on two servers, one of which was killed four times. In 76,000 replies there was
  no 5xx, lost pinned edit, missing parent or demo over its limit.
- One customer with 99,000 records under it, nearly 1,000 stories, and 6,000 demos. No request took
  half a second. With 30 presenters using 4,500 long records each at once, all succeeded within 9 s.
- An upgrade from the first version (871fd5f), and a restore in a demo that was 400 days old. Demos
  were aged by moving their stored dates back.

I didn't try midnight passing during a request, or the migration `mark_old_copies` on a database
that was restored from a dump or was saving a change during a reset.

### For the owner to decide

README.md or NOTES.md allows each of these, but each could hurt a user. I saw them all, with a master
like the one in the ticket "Put one record back". Worst first:

1. **A record that a presenter added before `mark_old_copies` can be lost without warning.** On the
   first version, Ann adds and pins her own `order-2`, a key that the master also has. After the
   upgrade, restoring it answers 200 and overwrites it, where the ticket asks for 409 `no_original`.
   If she unpins it instead, then after a reset that kept it, adding and dropping `soon` deletes it.
2. **An invoice that was paid before that upgrade can become overdue again.** On the first version, in
   a week-old demo, Ann closes `invoice-1` today. After the upgrade it's closed a week from now, and
   overdue.
3. **An admin can read any demo,** by replacing its presenter's token and using the new one.
4. **Some edits can't be undone by a restore.** If a curator moves `invoice-1` under an order that the
   demo never had, restoring it gets 409 `parent_missing`. It also happens with no curator: Ann moves
   `invoice-1` under `order-2`, pins it and drops `dispute`, which takes `order-1` away. README.md
   suggests restoring the parent, which gets 404, or a reset, after which it's still `parent_missing`.
5. **A restored record can land under the wrong customer.** Ann deletes `case-1`, `invoice-1` and
   `order-1`, and adds her own `order-1` under another customer. Restoring `invoice-1` answers 200 and
   puts it there. A reset or a change calls the same clash `key_taken`.
6. **A reset can date an invoice before its order.** Ann pins `order-1`, and a curator moves it and
   `invoice-1` about 50 days earlier. After a reset the invoice is 36 days older than its order, where
   the master has it 9 days younger. The demo is marked stale. Another demo without the pin isn't, so
   the curator also learns that Ann kept that record.
7. **A pin also keeps the edits to its parents.** Ann marks `invoice-1` paid and pins only `case-1`.
   After a reset the invoice is still paid, though it shows as unpinned.

## 2027-01-09, of 1611611

**No bug found.** I looked where the review above didn't. On the built server, I tried:

- Upgrades from 871fd5f and bc6bbc4: in place, after `vacuum full`, and from three kinds of restored
  dump. No record read differently, and no old copy was missed. I also went back a version.
- 2,771 database connections cut at random, with each write retried under its `idempotency-key`. None
  was lost or done twice. A server that was frozen in a reset held up a curator on another for 3 s.
- 35,000 reads during 374 resets of an aged demo, none of which mixed old dates with the new day. The
  database's default isolation, date style and time zone were unusual, and races still had one winner.
- 20 stories of the longest records beside 5,000 kept ones, and the repeat of a 5,000-record swap. Each
  took about a second at most. I also tried large demos with Postgres's statistics out of date.
- Two admins replacing each other's tokens at once, a story named `null`, dates 100 years from the
  first and last master days, and README.md's example.

In a test that isn't committed, midnight passed during 139 requests: new demos, resets, changes,
previews, edits, restores and lists. Every date that I checked was right. I didn't try a connection
pooler, a failover, `stet release`, or any Postgres but 15.

### For the owner to decide

These are besides the seven above, and use the same master. README.md warns of the first three, though
it doesn't say what going back a version does. Worst first:

1. **Going back a version damages the demos that are reset meanwhile.** An older server starts on the
   newer database without complaint. Ann has a demo of [dispute, soon], resets it on the older server,
   and the current one is then started again.
   - After bc6bbc4, restoring a deleted `case-1` gets 404, and dropping `dispute` answers 200 but
     removes nothing. Neither gets `reset_first`. A reset mends it.
   - After 871fd5f, her copies also count as her own records, so restoring one gets `no_original`. If
     she pins `case-1`, a curator retitles `customer-acme` and she resets, she keeps the old title and
     isn't on the stale list. So a reset doesn't mend the records that it keeps.
2. **`mark_old_copies` can miss an old copy.** On 871fd5f, Ann resets while a curator's new title for
   `customer-acme` is being saved (I held that save up with a lock), and then pins the customer. After
   the upgrade and a reset, she has the old title and isn't on the stale list.
3. **After an upgrade of a restored dump, a demo can stay stale with no old copy.** On 871fd5f, Ann pins
   `order-1`, and a curator changes only `invoice-1`. After the dump, the upgrade and a reset, her demo
   is still listed for `dispute`. Upgraded in place, it isn't.
4. **The first large demo can be slow for a minute.** With 60 demos of just `bolt`, once Postgres had
   analyzed them, resets of a new 5,000-record demo took 7 to 19 s, where README.md says about one. They
   took 0.3 s after its next automatic analysis. It didn't happen if the small demos had two records
   or more.

## What the owner decided

The ticket "Four faults" settled both lists. The first list's 5 and the second's 1 and 4 are mended.
For the first list's 4, the refusal now names the missing parent, and README.md says what brings it in.
The others stay as limits.
