# Reviews

## 2027-01-07, of d9db109
**No bug was found.** These were tried on the built program and Postgres 15.
- 558 random groups of up to 11 companies, with many loops and ties. The stakes matched a separate calculation, and the chains matched a list of every chain, for `?chains=` from 0 to 100. Recording more holders, with a first class for each company that had none, never added anyone to a complete report.
- 603 rounds on two servers, each with about 17 requests at once: merges, changes to holdings and classes, renames, deletions and a report. Every class kept exactly the shares that its successful changes gave it, and nothing got a 5xx.
- A server killed in the middle of a merge. Nothing had changed, and the retry merged once. Also keys repeated after a merge, reused or sent by another account, strangers and wrong roles.
- Odd names, notes, ids, thresholds and bodies. Each was refused with a 4xx or accepted, and every accepted name read back unchanged from a sign-off and its changes.
- Shapes that README.md doesn't list: ladders, grids, hubs, a ring of 1,000, a tower of 10,000, and 10,000 holders behind several layers. With small share counts, no report took over 3 s.
- Sign-offs of up to 61 MB were saved and read back the same. One of 64 MB, and one of 54 MB that named 380,000 people, got 500 with "it may have been done". Neither was saved.

### For the owner to decide
Each follows README.md or NOTES.md, but could hurt a user. The worst is first. Acme has one class of 100 shares, and the threshold is 25%.
1. **A correction sent during a merge can wipe out the duplicate's shares.** Pia holds 15 and P. Stone 14. While one analyst's merge is under way, another reads Pia's holding as 15 and corrects it to 16. Both get 200. She ends with 16, not 30, and is only `possible`, not disclosed. A DELETE likewise removes all 29. Neither analyst is told, and no history shows the 14. Should such a change get 409?
2. **A sign-off's changes don't show a new controller who was already named.** Pia (60) and Quinn (40) are signed off. Their holdings become 30 and 70, so control passes to Quinn. The changes are `{"added": [], "removed": [], "complete": true}`. Should they show a change of reasons?
3. **Some invisible characters still let a class be entered twice.** Pia holds 60 of "Ordinary" and Quinn 40. Adding "Ordinary" between U+202A and U+202C, which pasted text can carry, gets 201. Acme then has no controller, and Quinn is only `possible`. U+2066 and U+FE0F get past the check too. So does a name of only U+3164 or U+202E, and a sign-off's note of only U+3164 is accepted for an incomplete report. Should the list of invisible characters be longer?
4. **`complete` assumes that no class is left out.** Pia holds all of the one class entered, and the report is complete. Entering a second class, held by Quinn, adds him to `disclose`. Nothing records that a company's classes are all in. Should an analyst have to say so?
5. **A sign-off can be out of date when it's saved.** One for Pia alone was held up while another analyst gave Quinn 60 of her 100 shares, and it still got 201. Its changes are the only warning. In the largest groups the window is about 15 s. Should it get 409?
6. **One exemption excuses a whole closed loop.** Birch holds 90 of Acme and Pia 10. Birch and Cedar hold all of each other. Exempting Birch alone makes the report complete, with nobody disclosed, though Birch's shares all have a recorded holder and Cedar isn't exempt. Should every company in the loop have to be exempt?
7. **One merged person can be `removed` twice,** which is the open question in NOTES.md. Pia (30) and P. Stone (30) are signed off and merged, and her holding is then cut to 5. `removed` has both entries, with nothing to say that they're one person.
