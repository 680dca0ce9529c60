# Reviews

## 2027-01-08, at a1bc59d
**No bug found.** Everything below was seen on the built server, over HTTP.

### What was tried
- 48,000 random steps (links, edits, variants, confirmations, waivers, moves and changes to the model)
  by each role, with kills between them. Replies, links, rows' statuses, waivers and histories all agreed
  with a separate model written for this review. README.md's tour also runs.
- Strangers, repeated requests, old and new admins, odd text and names, misspelled and null JSON
  members, and cursors from other lists.
- Six callers moving 500 links back and forth while the server was killed 12 times, 24 edits of one
  revision at once, and an edit during a 13 s move. No move was ever half saved.
- The quotas, 200 variants, 100 KB items, a 20 MB model, a million waivers and a full memory.
- A second server on the same data, and a journal that's damaged, empty or missing. Each refused to
  start. One cut to half its length started with 111 of 304 items, and said in the log only that it
  had dropped an incomplete line. That's the store's recovery from a crash.

### For the owner to decide
These follow the written rules, but could hurt a user. The worst is first. They use the tour's model.

1. **An engineer can drop an open branch and leave nothing for a reviewer to read.** N-1 leads to R-1,
   which T-1 verifies, and to R-2, which has no test. In `strict` it's uncovered, and removing its link
   to R-2 gets 409. The engineer links T-1 to R-2, removes N-1's link to R-2, and removes T-1's. N-1 is
   now covered, with no stops and no waiver. The last ticket accepted this for a result that's changed
   and changed back, since the item's history shows it. Here no item is edited, and no route shows a
   removed link, so only the server's log has a trace. Should removed links be readable?
2. **A move gets new wording past review.** Editing R-1's text from "60 s" to "5 s" makes its test's
   link suspect. Writing R-2 with "5 s" and moving R-1's links to it leaves N-1 covered by the old test
   run, with nothing to review, and no history mentions the move. The ticket asks for current links.
   Someone who's both engineer and reviewer can also move a suspect link, which then comes out current
   with no confirmation.
3. **A waiver accepts failures that its reviewer never saw.** N-1's link to R-2 is waived as "not
   tested yet". R-2 then gets a passing test, and its text is edited, so N-1 is suspect. The test is
   set to "fail", and N-1 turns *covered*, with `waived` true. If the engineer now removes the waived
   link, the row loses its stop and its `waived` too.
4. **Old evidence counts under new terms, with no review.** Adding `icu` to a need, its requirement
   and its test makes the need covered for `icu` at once. A field that was edited before its link type
   began to watch it leaves the link current.
5. **A name doesn't prove a second person.** Someone with both roles can confirm their own edit. The
   admin can set an engineer's password and edit as them, and the history shows just the engineer.
6. **A requirement that's being replaced because it failed can't have its links moved** under `every`
   (409), until a reviewer waives them. That's the open question in NOTES.md.
7. **With many variants, some large requests can't succeed.** Each was refused whole. These had 200
   variants on every item, and the first two had about 50,000 items and 200,000 links.
   - Moving 5,000 links took 13 s with just the two-step `strict` chain. If anyone else wrote meanwhile,
     they waited 10 s and the move got 503. With five such chains it got 503 after 30 s.
   - With a ten-step `every` chain, removing one link that wasn't open got 503 after 30 s.
   - With a million active waivers on R-1's links, moving them got 413 `over_memory`, and so did
     editing R-1's watched text.
