# Notes

## Rules that must always hold
1. The holdings in a share class never exceed the shares issued.
2. A person is the controller exactly when their own votes, and those of companies that they already control, exceed half of the company's votes, less those that it holds in itself.
3. A person's stake is the exact sum over every chain, including those that go round companies that hold each other. A report is never approximated, so one that's too large fails.
4. The stakes and the unexplained portion total exactly one, also where that portion is split into `open` and `excused`.
5. The owners report marks everyone whose exact stake is at or above the threshold for disclosure, and nobody else.
6. No listed chain names a company twice, and no unlisted chain of that kind is stronger than one listed for the same owner.
7. When a disclosure report is complete, recording more holders of companies that aren't exempt can never add anyone to `disclose`.
8. An exemption never changes `disclose`, and ending one that a disclosure report doesn't show changes nothing in that report.
9. A sign-off holds a report that was true at one moment, of exactly the people that the reviewer named. Once it has got 201, it can always be read back unchanged.
10. A sign-off's changes show everyone whose reasons for disclosure differ from those that it gave them. They never present a merge as one person leaving and another arriving.
11. After a merge, the person's stake in every company is exactly the sum of the two entries' stakes. Nobody else's stake changes, and nor does any unexplained portion.
12. A merge happens whole or not at all, and no report shows half of one. A change to a holding that succeeds at the same time takes effect wholly before it or wholly after, and is never lost.
13. No request gives a company a second class of the same name.
14. Only a reviewer sets the threshold, changes an exemption or signs off, only an analyst changes the register, and a stranger sees nothing.

## Other rules
**Accounts**
- All accounts share one register, and any analyst can correct any entry.
- The admin is trusted with every role. They can issue a token for any account, and what they do with it is recorded under that account.
- An account's role can't be changed. A new token ends its last one, and ADMIN_TOKEN ends only when that setting changes.

**The register**
- Two people or two companies may have the same name.
- In searches and the names of classes, a Greek iota subscript counts as an ι after its letter, which is how capitals write it. So Ἡρῴδης is found by ἩΡΏΙΔΗΣ and Ἡρώιδης, and not by Ἡρώδης.
- A name is only checked when it's sent, so an older database may have an invisible name, which a search can find, or two classes of the same name, which both count. Either class may be sent its exact name again, but another spelling of it gets 409.
- A holder appears once in a class. To move shares, lower one holding and then raise or add the other. In between, those shares have no recorded holder.
- A company, a person or a class can't be deleted while a class or a holding refers to it.
- A merge at an id that's nobody's gets 404, whatever its `duplicate`.
- A change to a holding that a merge has deleted gets 404, even if it arrived during the merge.
- The register keeps no history, so a report is about the present, unless a sign-off saved it. Of a merged duplicate, only its id is kept, so that a sign-off's changes can recognize the person.

**Reports**
- Only a person is ever an owner or a controller. A company at the top, with no holders entered, is a gap.
- Someone whose shares carry votes but no capital isn't an owner, though they can be the controller.
- For stakes, shares that a company holds in itself are a loop like any other, so the other holders' stakes grow to cover them.
- Gaps are listed largest first. A closed loop's gap is shown at the company where the stake enters the loop, so only that company's exemption excuses it.
- Chains that tie come in the same order each time that the same report is asked for.

**A reviewer's decisions**
- Each threshold is kept with who set it and when, and the routes show the last.
- Setting an exemption again replaces its reason, `set_by` and `set_at`. Ending one that isn't there gets 404, and deleting a company ends its exemption.
- A sign-off's report is of the register as it was when the request began to be worked on. `signed_at` is when it was saved, which for a large group is some seconds later.
- A sign-off that names the wrong people and also lacks a note that it needs is told about the people. An id that's nobody's is a wrong person. Either refusal comes before the 507 for a report that's too large.

**Retries with an `idempotency-key`**
- A repeated merge gets the first reply, even if the kept entry has since been renamed, merged or deleted.
- A repeated sign-off gets the first reply, or 409 `already_done` if that was over 1 MiB. If the first lost its connection to the database, a retry can get 503 for up to a minute.
