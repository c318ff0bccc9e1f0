# Who Owns This Company

An HTTP service on Postgres that finds the people behind a business customer. Analysts enter companies, people, share classes and holdings. The service multiplies the holdings through every chain, including companies that hold each other, to give each person's exact stake. Separately, it works out who controls the company by votes. From both, it says who must be disclosed and who still might be, and a reviewer signs that off. NOTES.md has the rules.

## Running it
Postgres 14 or later has to be installed. The database needs a UTF-8 encoding and locale, or searches and the names of classes only ignore case in ASCII.

    export ADMIN_TOKEN=$(openssl rand -hex 16)
    stet run        # serves http://127.0.0.1:8080, on a development database

`stet release` builds it into out/. That program takes its database from DATABASE_URL, and also reads HOST, PORT and HOSTS (the names that it answers to).

## An example
On an empty database, in a shell with the same ADMIN_TOKEN. Acme and Birch each hold half of the other. Pia has the rest of Acme, and Quinn has 40 of Birch's 100 shares.

    api() { route=$1; shift; curl -s -w '\n' -H "Authorization: Bearer $TOKEN" "127.0.0.1:8080$route" "$@"; }
    TOKEN=$ADMIN_TOKEN
    api /accounts --json '{"name": "Ann", "role": "analyst"}'
    TOKEN=$(api /accounts/2/token -X POST | cut -d '"' -f 4)

    api /companies --json '{"name": "Acme"}'
    api /companies --json '{"name": "Birch"}'
    api /people --json '{"name": "Pia"}'
    api /people --json '{"name": "Quinn"}'
    api /companies/1/share-classes --json '{"name": "Ordinary", "issued": 100}'
    api /companies/2/share-classes --json '{"name": "Ordinary", "issued": 100}'
    api /share-classes/1/holdings --json '{"holder": {"person": 1}, "shares": 50}'
    api /share-classes/1/holdings --json '{"holder": {"company": 2}, "shares": 50}'
    api /share-classes/2/holdings --json '{"holder": {"company": 1}, "shares": 50}'
    api /share-classes/2/holdings --json '{"holder": {"person": 2}, "shares": 40}'

    api '/companies/1/owners?chains=1'
    api /companies/1/control
    api /companies/1/disclosure

Pia owns 2/3 of Acme and Quinn 4/15, and 1/15 is unexplained at Birch. Nobody controls it, since Pia has only half of the votes. Both must be disclosed, and the enquiry is complete, since Birch's last 10 shares can't add anyone.

## Routes
Send a token as a bearer. Any account may use the GET routes, apart from /accounts. The last column says who may use the others.

| Path | Methods | Body | Who changes it |
|-|-|-|-|
| /companies, /people | GET (`?name=` searches), POST | `name` | analyst |
| /companies/:id, /people/:id | GET, PATCH, DELETE | `name` | analyst |
| /people/:id/merge | POST | `duplicate` | analyst |
| /companies/:id/share-classes | GET, POST | `name`, `issued`, `votes_per_share`, `capital_per_share` | analyst |
| /share-classes/:id | GET, PATCH, DELETE | any of those | analyst |
| /share-classes/:id/holdings | GET, POST | `holder`, `shares` | analyst |
| /holdings/:id | GET, PATCH, DELETE | `shares` | analyst |
| /threshold | GET, PUT | `percent`, above 0 and up to 100, with at most 4 places | reviewer |
| /companies/:id/exemption | GET, PUT, DELETE | a `reason` of `listed` or `state_owned` | reviewer |
| /companies/:id/owners | GET (`?chains=`) | | |
| /companies/:id/control | GET | | |
| /companies/:id/disclosure | GET | | |
| /companies/:id/sign-offs | GET, POST | `people`, and an optional `note` | reviewer |
| /sign-offs/:id, /sign-offs/:id/changes | GET | | |
| /accounts | GET, POST | `name`, and a `role` of analyst, reviewer or admin | admin |
| /accounts/:id/token | POST, DELETE | | admin |

- A count of shares is 1 to 10^15. `votes_per_share` and `capital_per_share` are 0 to 1,000,000, and 1 if left out. They weigh a share against those of the company's other classes, for control and for stakes respectively.
- A change that would put more shares in a class than were issued gets 409.
- `?name=` finds the names that contain the text, in either case and however their accents were typed. The accents themselves count, so Muller doesn't find Müller. It only knows the letters in Postgres's version of Unicode.
- A name has 1 to 200 characters, and gets 400 if they're all white space or invisible.
- The invisible characters are the control characters (U+0000–001F and 007F–009F) and Unicode's default ignorables: U+00AD, 034F, 061C, 115F–1160, 17B4–17B5, 180B–180F, 200B–200F, 202A–202E, 2060–206F, 3164, FE00–FE0F, FEFF, FFA0, FFF0–FFF8, 1BCA0–1BCA3, 1D173–1D17A and E0000–E0FFF. No other character counts as invisible, even one that looks blank, such as U+2800.
- Adding or renaming a class gets 409 if another class of that company has the same name. Names are the same if they differ only in what a search ignores, in white space anywhere, or in invisible characters. They're kept as typed.
- A list has up to 100 `items`. Pass its `next` as `?after=` for more.
- A change that's sent again with the same `idempotency-key` header is made once, except on a token.
- /healthz needs no token.

**A merge** makes two entries for one person into one, and can't be undone. It keeps the entry at :id, and answers with its `id` and `name`. Companies can't be merged.
- The duplicate's holdings pass to the kept entry, with their ids. Where both hold shares in one class, the kept entry's holding gets the sum, and the other is deleted.
- The duplicate is then gone, and the person has the kept entry's place in the order of entry.
- A `duplicate` that's missing, nobody's or the same as :id gets 400.

**The owners report** gives each part of the company as an exact `fraction`, and a `percent` that's rounded down.
- `owners` has each person's `stake`, and whether they `must_disclose`.
- An owner's `chains` are the strongest 5 that name no company twice, or up to 100 by `?chains=`. A chain's `links` run from the person down to the customer, each with the `share` held of that company. `other_chains` is the rest of the stake, from weaker chains and from trips round loops.
- `unexplained` is the rest of the company, and `gaps` says where it stops. The reason is `unrecorded_holders`, `no_capital` (no class with capital has been entered) or `closed_loop` (companies that hold all of each other).

**The control report** gives counts of votes as strings, since they can pass 2^53.
- `controller` is a person, or null. A company with no votes has none.
- `treasury_votes` are those of the shares that a company holds in itself. Nobody can cast them, so they're in no other count. `total_votes` has all the rest, including shares with no recorded holder and those that a subsidiary holds in its parent. The report and each of its steps give both.
- `blocs` has each person's own and controlled votes in the customer, and `unattributed_votes` has the rest.
- `steps` shows the majority in each controlled company whose votes were pooled, ending with the customer. A majority may have been enough without some of them.

**The disclosure report** says who must be disclosed, and whether anyone else still might be. People are listed by largest stake, and then in the order of entry.
- `disclose` has everyone who has `reasons`: their `stake` reaches the threshold, their bloc of `votes` is above zero and reaches that percentage of `total_votes`, or they have `control`.
- `excused` is the unexplained portion at exempt companies, and `open` is the rest. `excused_gaps` and `open_gaps` say where. An exempt company's recorded holders are still followed.
- A company has *missing votes* if it isn't exempt, and some have no recorded holder or its `total_votes` is 0. `vote_gaps` lists those, among the customer and the companies with a chain of voting shares to it. `excused_vote_gaps` lists the exempt companies that would otherwise be there. Both are in the order of entry.
- In a person's *best case*, their stake grows by `open`. Where votes are missing, they hold the unrecorded ones, or control the company if it has none, and control spreads as usual.
- `possible` has every other holder of a share in the group who has a reason in their best case. An entry has today's `stake` and `votes`, and the best case's `reasons`. `unknown_person` has those of someone who holds nothing. The report is `complete` if both are empty.

**A sign-off** saves the whole disclosure `report`, with an `id`, `signed_by`, `signed_at` and the `note` or null. Nothing changes or removes it, and its customer can no longer be deleted. A report keeps the fields that it had when it was saved, so an older one has no `excused_vote_gaps`. A customer's list has the oldest first, without their reports.
- `people` has the ids in `disclose`, in any order. Any other people get 409, and a repeated id gets 400.
- An incomplete report gets 409 without a note. A note has up to 2,000 characters, and gets 400 if it would be blank as a name.
- Its changes compare the people in its `disclose` with today's. They have today's entries for those `added`, the saved ones for those `removed`, and today's `complete`.
- `changed` has those who are in both and whose `reasons` differ, in today's order. An item has `then`, a list of their saved entries in the saved order, and `now`, today's entry. No other difference counts.
- A saved entry that has since been merged stands for the person who was kept. So a merge removes nobody, and only adds someone who wasn't named under any of their entries. Today's reasons are compared with those that their saved entries had between them, and if they're no longer disclosed, `removed` has each of those entries.

## Size
A report gets 30 seconds and 256 MiB, and past those it fails with 504 or 507. It's never approximated. The cost is in the fractions' length, so these times are for the worst share counts, which have 15 digits and differ in every company. The control report took under 0.1 s on each.

| Above the customer | The owners report |
|-|-|
| 10,000 direct holders | 0.1 s |
| A tree of 2,047 companies | 1.4 s |
| A tower of 1,000 | 5 s |
| A ring of 200 | 0.4 s, even with `?chains=100` |
| 60 that all hold each other | 3 s, and 24 s for 100 |
| A tower of 3,000, or a tree of 8,191 | Fails |

Ordinary counts can reach the limit too. With counts of 7 digits that differ in every company, 5,000 companies as direct holders work, but 10,000 fail, as does the tree of 8,191. A group with many long chains can fail with `?chains=100`, so ask for fewer. When many heavy reports run at once, others have to wait, and may get 429.

The disclosure report and a sign-off's changes take about as long as the owners report at each of these sizes, and signing off takes up to 3 s more. slow/full_size.py runs them all. The largest of those reports is 23 MB.

A report of over 64 MiB (67,108,864 bytes of JSON) is too large to sign off, so that gets 507 and nothing is saved. That's about 480,000 people with short names. Signing off and a sign-off's changes get 1 GiB, since they hold several copies of a report. A saved sign-off is sent in pieces, so it reads back whatever its size, in 1.5 s at that limit. If the database fails partway, the reply stops short of its `content-length`.

A merge takes 0.6 s for a duplicate with 10,000 holdings, and 7 s for 100,000. One that passes 30 seconds fails.

## What's proved, and what isn't
The proofs about reports start from the votes and capital that each holder has in each company, and end at the finished report. Reading those from the database and writing the JSON are only tested. The proofs hold for every report that's given, but a request can still fail.

Stakes come from a solver that isn't proved, so its answer is checked on every call. What's proved below about stakes rests on that check.

**Proved of votes and capital**
- A holder's votes and capital in a company are their shares times each class's weight, added over the classes.

**Proved of the owners report**
- A person's stake is exactly the sum over all of their chains. Where loops make those endless, it's the limit of that sum (src/chain_sums.stet).
- The owners are all the people with a stake, and nobody else. Each is listed once, largest first, and ties are in the order of entry.
- The listed stakes and the unexplained portion total exactly one, and the gaps add up to that portion.
- An owner is marked for disclosure exactly when their stake reaches the threshold, and the rounded percentage never says otherwise.
- Each listed chain leads from its owner to the customer by recorded holdings, names no company twice, and its stake is the product of their shares. `other_chains` is the rest of the owner's stake.

**Proved of the control report**
- In the customer and in each step, `treasury_votes` are the company's votes in itself, and `total_votes` are all the others. Every majority is of those others, and a company's votes in itself are pooled for nobody.
- The controller's own votes, with those of companies that they were already found to control, exceed half. Whoever has such a majority is named, and two people never both have one.
- Each step shows a majority, made only of the recorded votes of the controller and of the companies in earlier steps. The last step is the customer's.
- Everyone with votes has one bloc, of their own and controlled votes, largest first and with ties in the order of entry. With `unattributed_votes`, they add up to the total.

**Proved of the disclosure report**
- `disclose` has exactly the people who have a reason, each with their own stake, bloc and reasons, in order. Those stakes, blocs and control are the other reports', and none of it depends on an exemption.
- Everyone's stakes, `open` and `excused` total exactly one, and each list of gaps adds up to its portion.
- A gap is excused only if its company is exempt, and is open otherwise. But finding how large a gap each company has is only tested, and `open`, `possible`, `unknown_person` and `complete` all depend on that.
- `possible` has exactly the others who have a reason in their best case, and `unknown_person` and `complete` are as described above. In a best case, control spreads by the usual rule, no further and no less.
- Recording more holders of companies that aren't exempt never gives anyone a larger part of the votes than their best case did, or control that it didn't (src/proofs/more_holders.stet). The same for stakes is only tested. Both cover only the classes that are already entered: a new class can add someone to a complete report.

**Proved of the routes**
- The check on a sign-off passes exactly when the people are those in `disclose`, and the report is complete or there's a note.
- In a sign-off's changes, `added` has exactly those who are disclosed today and weren't then, and `removed` the reverse, each in its report's order. `changed` has exactly those in both whose reasons differ, in today's order and each with all of their saved entries. Whoever has gained or lost a reason is in one of the three. Reading the saved entries, and working out who each is today after any merges, is only tested.
- Every route but /healthz needs a caller who has signed in. Only an analyst passes the check for an analyst, and only a reviewer the one for a reviewer. Which check each route uses is only tested.

**Checked at run time**
- The database refuses any write that would take a class's holdings past its shares issued, or give a company a second class of the same name. It also refuses to change or delete a sign-off, or to delete its customer.
- The solver's stakes have to balance exactly at every company, apart from those that no chain to a person goes through.
- A few companies in loops get a search of their own for chains (src/detours.stet). That isn't proved, so each chain that it finds is checked for a repeated company or a missing holding.
- Reducing a fraction checks that it divides evenly, and a report checks that the people were read in the order of entry. A report that fails any of these checks gets 500.

**Only tested**
- Reading the classes and holdings above a company, giving each report its votes and capital from them, reading the threshold and the exemptions, and writing the JSON. All three reports of the built program are compared with an independent calculation on random groups.
- That the solver's answer passes its check, and that fractions are in their lowest terms.
- That the listed chains are the strongest, in order and all different, and that as many are listed as were asked for, if there are that many. They're compared with a list of every chain, on random groups.
- Where each gap is, its size and reason, and the order of the gaps.
- That no step of control is repeated, that a later step pools the votes of each but the last, and that no company is named twice in one.
- That nobody's stake grows by more than `open` when more holders are recorded, and so that they never add anyone to a complete report. That's tried on random groups, but not with a first class for a company that had none.
- Which companies are in `vote_gaps` and `excused_vote_gaps`, and their order.
- That ending an exemption changes a report only if the report shows it, in `excused_gaps` or `excused_vote_gaps`. That's tried on random groups.
- That a sign-off is saved only if its check passes, with the report that was checked, and that this is of one moment and reads back the same. Reading back is tried at sizes up to 100 MB.
- Merges. On random groups, the two stakes add up, no other stake or gap changes, and every report is as if there had been one entry. They're also raced with each other, with changes to holdings and with reports, and cut short by crashes.
- That the owners and control reports read about as much as the customer's group holds, whatever else is in the register.
- Searching by name, which names are blank, and which names of classes are the same.
- Whose a token is, simultaneous changes, retries and restarts.
