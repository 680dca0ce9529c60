# Reviews

## 2027-01-08, at a1bc59d
**No bug found.** Everything below was seen on the built server, over HTTP.

### What was tried
- 48,000 random steps (links, edits, variants, confirmations, waivers, moves and changes to the model)
  by each role, with kills between them. Replies, links, rows' statuses, waivers and histories all agreed
  with a separate model written for this review. README.md's tour also runs.
- Strangers, repeated requests, old and new admins, odd text and names, misspelled and null JSON
  members, and cursors from other lists.
- Six callers moving 500 links back and forth while the server was killed 12 times, 24 edits of one
  revision at once, and an edit during a 13 s move. No move was ever half saved.
- The quotas, 200 variants, 100 KB items, a 20 MB model, a million waivers and a full memory.
- A second server on the same data, and a journal that's damaged, empty or missing. Each refused to
  start. One cut to half its length started with 111 of 304 items, and said in the log only that it
  had dropped an incomplete line. That's the store's recovery from a crash.

### For the owner to decide
These follow the written rules, but could hurt a user. The worst is first. They use the tour's model.

1. **An engineer can drop an open branch and leave nothing for a reviewer to read.** N-1 leads to R-1,
   which T-1 verifies, and to R-2, which has no test. In `strict` it's uncovered, and removing its link
   to R-2 gets 409. The engineer links T-1 to R-2, removes N-1's link to R-2, and removes T-1's. N-1 is
   now covered, with no stops and no waiver. The last ticket accepted this for a result that's changed
   and changed back, since the item's history shows it. Here no item is edited, and no route shows a
   removed link, so only the server's log has a trace. Should removed links be readable?
2. **A move gets new wording past review.** Editing R-1's text from "60 s" to "5 s" makes its test's
   link suspect. Writing R-2 with "5 s" and moving R-1's links to it leaves N-1 covered by the old test
   run, with nothing to review, and no history mentions the move. The ticket asks for current links.
   Someone who's both engineer and reviewer can also move a suspect link, which then comes out current
   with no confirmation.
3. **A waiver accepts failures that its reviewer never saw.** N-1's link to R-2 is waived as "not
   tested yet". R-2 then gets a passing test, and its text is edited, so N-1 is suspect. The test is
   set to "fail", and N-1 turns *covered*, with `waived` true. If the engineer now removes the waived
   link, the row loses its stop and its `waived` too.
4. **Old evidence counts under new terms, with no review.** Adding `icu` to a need, its requirement
   and its test makes the need covered for `icu` at once. A field that was edited before its link type
   began to watch it leaves the link current.
5. **A name doesn't prove a second person.** Someone with both roles can confirm their own edit. The
   admin can set an engineer's password and edit as them, and the history shows just the engineer.
6. **A requirement that's being replaced because it failed can't have its links moved** under `every`
   (409), until a reviewer waives them. That's the open question in NOTES.md.
7. **With many variants, some large requests can't succeed.** Each was refused whole. These had 200
   variants on every item, and the first two had about 50,000 items and 200,000 links.
   - Moving 5,000 links took 13 s with just the two-step `strict` chain. If anyone else wrote meanwhile,
     they waited 10 s and the move got 503. With five such chains it got 503 after 30 s.
   - With a ten-step `every` chain, removing one link that wasn't open got 503 after 30 s.
   - With a million active waivers on R-1's links, moving them got 413 `over_memory`, and so did
     editing R-1's watched text.

## 2027-01-08, a second review, at 4ae86b5
**No bug found.** This one looked where the first didn't, again on the built server.

### What was tried
- Upgrades from data written by three earlier builds (9e88ec4, 78ee8e2 and 077ba8c), with eight kills
  early in the new build's starts. Items, histories, links, tables and people read the same, and the old
  links could be made again and confirmed. Each old build then refused the upgraded data. An old
  server that had filled its 512 MB kept every revision too, and took edits again.
- History's files cut short, missing, swapped, with one bit flipped or behind a link, the data folder
  replaced while in use, and a journal that couldn't grow. Each gave the right answer, an error or a
  refusal to start. With the full journal, exactly the edits that got 200 were saved.
- Requests held half sent while their caller was disabled, logged out, given a new password or lost
  the role. All were refused. Also 700 accounts, and admins changing their own.
- Idempotency keys used again by other callers, on other bodies and after a kill, and 10,000 keyed
  edits of a 99 KB item in 512 MB.
- Repeated JSON members and query names, Unicode blanks, and ids such as `history` and `confirm`.
- Near the quotas: whole lists and tables page by page, 40 tables among 40 edits, and redefining 50
  fields on 50,000 items.

### For the owner to decide
These are besides the seven above, and also follow the written rules. The worst is first.

1. **A waiver given for one chain accepts another chain's failure.** N-1's link to R-2 is waived as
   "Not tested yet". A chain is then defined in which every requirement's risks must be accepted. R-1's
   is and R-2's isn't, yet N-1 is covered there, with `waived` true. Should a waiver name its chain?
2. **A waiver outlasts a second failed run.** T-2's link is waived as "The rig was faulty". The engineer
   changes T-2's `protocol` and `run`, and sets `result` to "fail" again. The waiver stays active and
   N-1 stays covered. To prevent that, `verifies` has to watch a field that each run changes.
3. **The model has no history, and a `PUT` replaces a whole definition.** Putting `verifies` with
   `"watches":{"from":["protocol"]}`, meant as an addition, stops it watching the requirement's text.
   R-1's text can then be edited with no suspicion. No route shows the old definition or who changed
   it. The log has the caller, but not what they changed.
4. **A reviewer can drop a failed test with no written reason.** After R-1's text is edited, T-2's link
   is both suspect and open. A reviewer's removal of it gets 204, and the failure is gone from `strict`
   with no waiver for it.
5. **An engineer can take a reviewer's name off a link,** by removing it and making it again. It's
   current, and no route shows that it was ever confirmed. A second confirmation replaces the first too.
6. **An engineer can take an uncovered need out of a table** if it has no links, by deleting it or
   taking its variant away. The totals went from 1 covered of 3 to 1 of 1. Its history shows that, but
   no list has a deleted item, so a reviewer has to know its id.
7. **A large table can take minutes to read,** since a page of one row costs nearly as much as a full
   one. NOTES.md says that each page is worked out afresh, so this isn't counted as a bug. These had
   about 50,000 items, 160,000 to 200,000 links, and `every` on each step.
   - The tour's chain with 16,000 needs took 47 s, or 10 s with `limit=500`. With an eighth of the data
     it took 1.2 s. A four-step chain with 10,000 needs took 66 s, or 23 s.
   - After an edit to a requirement with 4,000 needs and 1,000 tests, those needs came ten to a page.
     The 10,000 rows then took 4 minutes and 380 MB, even with `limit=500`.
   - With a ten-step chain over one item type and 64-character ids, the first page got 504 after 30 s.
8. **A row's 1,000 stops can leave out why it's uncovered.** With 1,000 suspect links to passing tests
   and one failed test, the row in `strict` was uncovered, but every stop was `suspect_link`. It said
   that it had more, and no request lists those.
9. **Damaged history goes unnoticed until it's read.** With one bit flipped, the server started and
   `/healthz` said "ok", while one item's history got 500 `damaged`. README.md doesn't say how to make
   a backup.
