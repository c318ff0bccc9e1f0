# Notes

## Open questions
None.

## Rules that must always hold
1. The holdings in a share class never exceed the shares issued.
2. A person is the controller exactly when their own votes, and those of companies that they already control, exceed half of the company's votes, less those that it holds in itself.
3. A person's stake is the exact sum over every chain, including those that go round companies that hold each other.
4. The stakes and the unexplained portion total exactly one.
5. The owners report marks everyone whose exact stake reaches the threshold for disclosure, and nobody else. A stake exactly at the threshold reaches it.
6. Only a reviewer sets the threshold, changes an exemption or signs off, only an analyst changes the register, and a stranger sees nothing.
7. A report is never approximated. One that's too large fails.
8. No request gives a company a second class of the same name.
9. No listed chain names a company twice, and no unlisted chain of that kind is stronger than one listed for the same owner.
10. When a disclosure report is complete, recording more holders of companies that aren't exempt can never add anyone to `disclose`.
11. An exemption never changes `disclose`, and everyone's stakes, `open` and `excused` total exactly one.
12. A sign-off holds a report that was true at one moment, of exactly the people that the reviewer named, and nothing afterwards changes or removes it.
13. After a merge, the person's stake in every company is exactly the sum of the two entries' stakes. Nobody else's stake changes, and nor does any unexplained portion.
14. A merge happens whole or not at all. No report shows half of one, and a change to a holding that succeeds at the same time is never lost.
15. A merge is never presented as one person leaving and another arriving.
16. Whenever someone's reasons for disclosure differ from those that a sign-off gave them, its changes show that person.
17. Ending an exemption that a disclosure report doesn't show never changes that report.
18. A sign-off that got 201 can always be read back, unchanged.

## Other rules
- `must_disclose` is about the stake alone. The disclosure report goes by votes and control too.
- There's one threshold for the whole service. It's 25% until a reviewer sets it.
- All accounts share one register. Each reads all of it, and any analyst can correct any entry.
- The admin is trusted with every role. They can issue a token for any account, and what they do with it is recorded under that account.
- For stakes, shares that a company holds in itself are a loop like any other, so the other holders' stakes grow to cover them.
- Someone whose shares carry votes but no capital isn't an owner, though they can be the controller.
- Only a person is ever an owner or a controller. A company at the top, with no holders entered, is a gap.
- Chains that tie come in the same order each time that the same report is asked for.
- A closed loop's gap is shown at the company where the stake enters the loop, so only that company's exemption excuses it.
- Owners, gaps and blocs are listed largest first. Owners and blocs that tie are in the order that the people were entered.
- Two people or two companies may have the same name.
- In searches and the names of classes, a Greek iota subscript counts as an ι after its letter, which is how capitals write it. So Ἡρῴδης is found by ἩΡΏΙΔΗΣ and Ἡρώιδης, and not by Ἡρώδης.
- A company may have two classes that were stored before their names counted as the same, and both count. Either can be deleted, renamed apart, or changed in any way that leaves its name exactly as it is. Another spelling of the name that they share gets 409.
- An entry that was stored with an invisible name can still be read, searched for, reported on and changed. Sending that name again gets 400. A sign-off that was saved with an invisible note keeps it.
- A holder appears once in a class. To move shares, lower one holding and then raise or add the other. In between, those shares have no recorded holder.
- A company, a person or a class can't be deleted while a class or a holding refers to it.
- A merge at an id that's nobody's gets 404, whatever its `duplicate`.
- A merge that's sent again with its `idempotency-key` gets the first reply, even if the kept entry has since been renamed, merged or deleted.
- A change to a holding that arrives during a merge takes effect wholly before it or wholly after. If after, it replaces the sum in the kept entry's holding, and gets 404 for a holding that the merge deleted.
- Setting an exemption again replaces its reason, `set_by` and `set_at`. Ending one that isn't there gets 404, and deleting a company ends its exemption.
- A sign-off's report is of the register as it was when the request began to be worked on. `signed_at` is when it was saved, which for a large group is some seconds later.
- A sign-off that names the wrong people and also lacks a note that it needs is told about the people. An id that's nobody's is a wrong person. Either refusal comes before the 507 for a report that's too large.
- A sign-off that's sent again with its `idempotency-key` gets the first reply, or 409 `already_done` if that was over 1 MiB. Either way it's saved once. If the first lost its connection to the database, a retry can get 503 for up to a minute.
- The register keeps no history, so a report is about the present, unless a sign-off saved it. Each threshold is kept with who set it and when, and the routes show the last. Of a merged duplicate, only its id is kept, so that a sign-off's changes can recognize the person.
- An account's role can't be changed. A new token ends its last one, and ADMIN_TOKEN ends only when that setting changes.
