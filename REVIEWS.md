# Reviews

## 2027-01-07, of d9db109
**No bug was found.** These were tried on the built program and Postgres 15.
- 558 random groups of up to 11 companies, with many loops and ties. The stakes matched a separate calculation, and the chains matched a list of every chain, for `?chains=` from 0 to 100. Recording more holders, with a first class for each company that had none, never added anyone to a complete report.
- 603 rounds on two servers, each with about 17 requests at once: merges, changes to holdings and classes, renames, deletions and a report. Every class kept exactly the shares that its successful changes gave it, and nothing got a 5xx.
- A server killed in the middle of a merge. Nothing had changed, and the retry merged once. Also keys repeated after a merge, reused or sent by another account, strangers and wrong roles.
- Odd names, notes, ids, thresholds and bodies. Each was refused with a 4xx or accepted, and every accepted name read back unchanged from a sign-off and its changes.
- Shapes that README.md doesn't list: ladders, grids, hubs, a ring of 1,000, a tower of 10,000, and 10,000 holders behind several layers. With small share counts, no report took over 3 s.
- Sign-offs of up to 61 MB were saved and read back the same. One of 64 MB, and one of 54 MB that named 380,000 people, got 500 with "it may have been done". Neither was saved.

### For the owner to decide
Each follows README.md or NOTES.md, but could hurt a user. The worst is first. Acme has one class of 100 shares, and the threshold is 25%.
1. **A correction sent during a merge can wipe out the duplicate's shares.** Pia holds 15 and P. Stone 14. While one analyst's merge is under way, another reads Pia's holding as 15 and corrects it to 16. Both get 200. She ends with 16, not 30, and is only `possible`, not disclosed. A DELETE likewise removes all 29. Neither analyst is told, and no history shows the 14. Should such a change get 409?
2. **A sign-off's changes don't show a new controller who was already named.** Pia (60) and Quinn (40) are signed off. Their holdings become 30 and 70, so control passes to Quinn. The changes are `{"added": [], "removed": [], "complete": true}`. Should they show a change of reasons?
3. **Some invisible characters still let a class be entered twice.** Pia holds 60 of "Ordinary" and Quinn 40. Adding "Ordinary" between U+202A and U+202C, which pasted text can carry, gets 201. Acme then has no controller, and Quinn is only `possible`. U+2066 and U+FE0F get past the check too. So does a name of only U+3164 or U+202E, and a sign-off's note of only U+3164 is accepted for an incomplete report. Should the list of invisible characters be longer?
4. **`complete` assumes that no class is left out.** Pia holds all of the one class entered, and the report is complete. Entering a second class, held by Quinn, adds him to `disclose`. Nothing records that a company's classes are all in. Should an analyst have to say so?
5. **A sign-off can be out of date when it's saved.** One for Pia alone was held up while another analyst gave Quinn 60 of her 100 shares, and it still got 201. Its changes are the only warning. In the largest groups the window is about 15 s. Should it get 409?
6. **One exemption excuses a whole closed loop.** Birch holds 90 of Acme and Pia 10. Birch and Cedar hold all of each other. Exempting Birch alone makes the report complete, with nobody disclosed, though Birch's shares all have a recorded holder and Cedar isn't exempt. Should every company in the loop have to be exempt?
7. **One merged person can be `removed` twice,** which is the open question in NOTES.md. Pia (30) and P. Stone (30) are signed off and merged, and her holding is then cut to 5. `removed` has both entries, with nothing to say that they're one person.

## 2027-01-07, a second review, of 54db0a7
**Two bugs were found, both on rare input.** Neither gives a wrong stake or controller. This review looked where the last one didn't, with `stet run` and the built program on Postgres 15. The large groups were loaded by SQL.
- Searches and class names, for each character below U+20000 in its other cases and with its accents apart. Paging, with odd values of `after` and `limit`.
- Upgrading the data of 044033a and 1dc0586 with the old server still running, and restoring a `pg_dump`. The owners report was the same after an upgrade, and a sign-off after a restore.
- The database's connections cut twice a second, while 12 clients retried with keys. Each of 2,839 people, holdings, merges and sign-offs was saved once.
- 100 clients filling one class, and 300 races of a company's deletion with its first sign-off and exemption. No rule was broken, and nothing got a 5xx.
- Merges in 4,500 shared classes beside a company with 100,000 holders, which took at most 1.1 s. Up to 8 reports that time out didn't hold up a small one, and their work stopped when they timed out or their caller left.
- Random webs of cross-holdings, a parent held by its 1,000 subsidiaries, and repeated reads of large sign-offs.

A database with another encoding or locale wasn't tried.

### Bugs
1. **A large sign-off can be saved and then fail to be read.**
   - Input: Acme has one class of 750,000 shares, and 250,000 people hold 2 each. The threshold is 25%. A reviewer signs off with `{"people": [], "note": "n"}`, and gets 201 and 35 MB. Then GET /sign-offs/:id.
   - Right answer: 200 and the same sign-off. It's kept for good, no other route gives its report, and README.md puts the limit at about 60 MB.
   - What happened: under `stet run`, on an idle server, 21 of 22 reads got 500, "this needs more CPU time than a request's limit of 250 ms: ask for less at a time". With 300,000 people every read did, and with 150,000 none.
   - The faster program from `stet build` read all of those on this machine. But it got 507 on 2 of about 170 reads of a sign-off of 56 MB, both while it had other requests. That was a tower of 420 companies with counts of 9 digits, and 10,000 holders at the top.
2. **A search misses a Greek name whose iota subscript was typed the other way.**
   - Input: add a person named Ἡρῴδης, with ῴ as U+1FF4. Search for the same name with its accents apart, `/people?name=%CE%97%CC%94%CF%81%CF%89%CC%81%CD%85%CE%B4%CE%B7%CF%82`.
   - Right answer: that person, since README.md says that a search finds names "however their accents were typed". As names of classes, the two spellings do count as the same.
   - What happened: 200, without that person. A company entered as Θρᾴκη with its accents apart is likewise missed by the composed spelling. Of the characters tried, only the 63 letters with that subscript differ.

### For the owner to decide
These are in addition to the seven above, and the worst is first.
1. **A sign-off can rest on an exemption and not show it.** Five people hold 20 each of Acme's shares, which have no votes. Birch, which has no class, holds the one voting share, which has no capital. The report is incomplete until Birch is exempt, and is then signed off with no note and nobody disclosed. The saved report has `excused` of 0/1 and no gaps of any kind, and never names Birch. Once the exemption is ended, no route shows why it was complete. Should a report list the companies whose missing votes were excused?
2. **A wrong merge or a rename replaces a signed-off owner unseen.** Pia holds all of Acme and is signed off. An analyst merges her into Quinn, who held nothing. `disclose` now has only Quinn, and the changes are `{"added": [], "removed": [], "complete": true}`. Renaming her Rae gives the same. The merge can't be undone, and no route shows that it happened. Should the changes list merged and renamed people separately?
3. **A search misses names that look the same, which invites a second entry.** "stone" doesn't find a Stone with U+00AD or U+200B inside it, though class names ignore those. "Pia Stone" doesn't find her with two spaces, and O'Brien doesn't find O’Brien. Should a search ignore these?
4. **A few hundred companies that hold each other get no answer on disclosure.** Each is held by 4 others at random and by 2 people. With counts of 9 digits, 100 take 1 s, 200 take 17 s, and 400 get 504, even with `?chains=0`. Signing those off gets 503. With only 100 shares each, 400 take 25 s. These times are from `stet run`. README.md's table has no such shape. Is that limit acceptable?
5. **An `idempotency-key` lasts a day, which README.md doesn't say.** With its stored key aged 25 hours by hand, a repeated sign-off was saved a second time, and neither copy can be removed. Is a day enough?
6. **A sign-off that's under way outlives its reviewer's token.** The token was revoked 2 s into a sign-off of 15 s. Their next request got 401, but the sign-off got 201. Should it be refused?
7. **A sign-off's changes can be too large when its report isn't.** One that disclosed 300,000 people, at a threshold of 0.0001%, was saved at 42 MB. Its changes got 507 every time, while the disclosure report still got 200. Should such a sign-off be refused?
