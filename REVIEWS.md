# Reviews

## 2027-01-09, of ac2ebd5

**No bug found.** I ran the built server on Postgres, and tried:

- Odd text, dates, bodies, paths and cursors; a record's and a demo's routes as a stranger, a curator
  and an admin; and repeats with an `idempotency-key`.
- 332 random runs of 120 steps, against a model written for this review. They mixed edits, pins,
  resets, changes, previews and restores with a curator's changes. Every record, status and refusal
  agreed, and so did the stale list.
- 24 callers at once on two servers, one of which was killed four times. In 76,000 replies there was
  no 5xx, lost pinned edit, missing parent or demo over its limit.
- One customer with 99,000 records under it, nearly 1,000 stories, and 6,000 demos. No request took
  half a second. With 30 presenters using 4,500 long records each at once, all succeeded within 9 s.
- An upgrade from the first version (871fd5f), and a restore in a demo that was 400 days old. Demos
  were aged by moving their stored dates back.

I didn't try midnight passing during a request, or the migration `mark_old_copies` on a database
that was restored from a dump or was saving a change during a reset.

### For the owner to decide

README.md or NOTES.md allows each of these, but each could hurt a user. I saw them all, with a master
like the one in the ticket "Put one record back". Worst first:

1. **A record that a presenter added before `mark_old_copies` can be lost without warning.** On the
   first version, Ann adds and pins her own `order-2`, a key that the master also has. After the
   upgrade, restoring it answers 200 and overwrites it, where the ticket asks for 409 `no_original`.
   If she unpins it instead, then after a reset that kept it, adding and dropping `soon` deletes it.
2. **An invoice that was paid before that upgrade can become overdue again.** On the first version, in
   a week-old demo, Ann closes `invoice-1` today. After the upgrade it's closed a week from now, and
   overdue.
3. **An admin can read any demo,** by replacing its presenter's token and using the new one.
4. **Some edits can't be undone by a restore.** If a curator moves `invoice-1` under an order that the
   demo never had, restoring it gets 409 `parent_missing`. It also happens with no curator: Ann moves
   `invoice-1` under `order-2`, pins it and drops `dispute`, which takes `order-1` away. README.md
   suggests restoring the parent, which gets 404, or a reset, after which it's still `parent_missing`.
5. **A restored record can land under the wrong customer.** Ann deletes `case-1`, `invoice-1` and
   `order-1`, and adds her own `order-1` under another customer. Restoring `invoice-1` answers 200 and
   puts it there. A reset or a change calls the same clash `key_taken`.
6. **A reset can date an invoice before its order.** Ann pins `order-1`, and a curator moves it and
   `invoice-1` about 50 days earlier. After a reset the invoice is 36 days older than its order, where
   the master has it 9 days younger. The demo is marked stale. Another demo without the pin isn't, so
   the curator also learns that Ann kept that record.
7. **A pin also keeps the edits to its parents.** Ann marks `invoice-1` paid and pins only `case-1`.
   After a reset the invoice is still paid, though it shows as unpinned.
