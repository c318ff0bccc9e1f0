# Who Owns This Company

This is an HTTP service that helps compliance staff find the people behind a business customer. It keeps its data in Postgres.

An *analyst* enters companies, people, share classes and holdings. The service then answers three questions about any company:
- **Who owns it?** It multiplies the holdings through every chain of companies, including companies that hold each other, to give each person's exact stake.
- **Who controls it?** A person does if their own votes, with those of the companies that they already control, are more than half.
- **Who must be disclosed?** That's anyone who controls it, or whose stake or votes reach a threshold. The report also says whether the holders who are still unknown could add anyone.

A *reviewer* signs off that last report, which saves it for good. There's one threshold for the whole service, and it's 25% until a reviewer sets another. An *admin* gives the others their accounts.

## Running it
You need Stet, and Postgres 14 or later. The database needs a UTF-8 encoding and locale, or searches and the names of classes only ignore case in ASCII.

    export ADMIN_TOKEN=$(openssl rand -hex 16)
    stet run &

That serves http://127.0.0.1:8080 on a development database, which is empty the first time. ADMIN_TOKEN is the admin's token, and the service won't start unless it has at least 16 bytes.

To deploy it, run `stet release`, which builds it into out/. That program takes its database from DATABASE_URL, and also reads HOST, PORT and HOSTS (the names that it answers to).

## An example
This takes one customer, Acme, from an empty database to a sign-off. Once the service is listening, run it in the same shell. The replies are shortened to the fields that matter.

First the admin adds an analyst and a reviewer, who get the ids 2 and 3, and issues a token to each.

```sh
api() { curl -s -w '\n' -H "Authorization: Bearer $1" "127.0.0.1:8080$2" "${@:3}"; }
api $ADMIN_TOKEN /accounts --json '{"name": "Ann", "role": "analyst"}'
api $ADMIN_TOKEN /accounts --json '{"name": "Rex", "role": "reviewer"}'
ANN=$(api $ADMIN_TOKEN /accounts/2/token -X POST | cut -d '"' -f 4)
REX=$(api $ADMIN_TOKEN /accounts/3/token -X POST | cut -d '"' -f 4)
```

Ann enters what she knows. Acme and Birch each hold half of the other. Pia has the rest of Acme, and Quinn has 40 of Birch's 100 shares. Each kind of entry is numbered from 1.

```sh
api $ANN /companies --json '{"name": "Acme"}'
api $ANN /companies --json '{"name": "Birch"}'
api $ANN /people --json '{"name": "Pia"}'
api $ANN /people --json '{"name": "Quinn"}'
api $ANN /companies/1/share-classes --json '{"name": "Ordinary", "issued": 100}'
api $ANN /companies/2/share-classes --json '{"name": "Ordinary", "issued": 100}'
api $ANN /share-classes/1/holdings --json '{"holder": {"person": 1}, "shares": 50}'
api $ANN /share-classes/1/holdings --json '{"holder": {"company": 2}, "shares": 50}'
api $ANN /share-classes/2/holdings --json '{"holder": {"company": 1}, "shares": 50}'
api $ANN /share-classes/2/holdings --json '{"holder": {"person": 2}, "shares": 40}'
```

She asks who owns Acme. Pia has more than her own half, because part of Birch's half comes back round the loop. Birch's last 10 shares have no recorded holder, which leaves 1/15 unexplained.

```sh
api $ANN /companies/1/owners
```
```json
{"owners": [{"person": {"name": "Pia"}, "stake": {"fraction": "2/3"}},
            {"person": {"name": "Quinn"}, "stake": {"fraction": "4/15"}}],
 "unexplained": {"fraction": "1/15"},
 "gaps": [{"company": {"name": "Birch"}, "reason": "unrecorded_holders"}]}
```

Nobody controls Acme, since Pia has only half of the votes.

```sh
api $ANN /companies/1/control
```
```json
{"controller": null, "total_votes": "100", "blocs": [{"person": {"name": "Pia"}, "votes": "50"}]}
```

Both people must be disclosed. The report is complete, since whoever holds those 10 shares can't reach the threshold with them.

```sh
api $REX /companies/1/disclosure
```
```json
{"disclose": [{"person": {"id": 1, "name": "Pia"}, "reasons": ["stake", "votes"]},
              {"person": {"id": 2, "name": "Quinn"}, "reasons": ["stake"]}],
 "possible": [], "unknown_person": [], "complete": true}
```

Rex signs it off by naming exactly those people. The reply has the whole report, and /sign-offs/1 gives the same reply from then on. Later, /sign-offs/1/changes says who has been added or removed since, or has different reasons.

```sh
api $REX /companies/1/sign-offs --json '{"people": [1, 2]}'
```
```json
{"id": 1, "signed_by": 3, "note": null, "report": {"company": {"name": "Acme"}, "complete": true}}
```

## What's proved, and what's only tested
`stet prove` checks the proofs, and `stet test --scripts` runs the tests. NOTES.md lists the rules that they protect.

The proofs about a report start from the votes and capital that each holder has in each company, and end before it's written as JSON. They hold for every report that's given, but a request can still fail.

**These things are proved.**
- A holder's votes and capital are their shares times each class's weight, added over the classes.
- A person's stake is exactly the sum over all of their chains, even where loops make those endless. The stakes and the gaps total exactly one. This rests on the check of the solver, below.
- The owners report lists exactly the people with a stake, in order, and marks exactly those who reach the threshold. The rounded percentage never says otherwise.
- Each listed chain follows recorded holdings from its owner to the customer, names no company twice, and is worth the product of its shares. `other_chains` is the rest of the stake.
- A person is the controller exactly when their own and controlled votes are more than half, leaving out those that a company holds in itself. Each step of control shows a real majority, and each bloc has the right votes.
- `disclose` has exactly the people who have a reason, in order, whatever is exempt. A gap is excused exactly when its company is exempt.
- `possible`, `unknown_person` and `complete` follow exactly from the best cases that are described below. More holders in the existing classes of companies that aren't exempt never give anyone control, or a part of the votes, beyond their best case.
- The check on a sign-off passes exactly when it names the people in `disclose`, and the report is complete or there's a note. Given its saved entries, its changes list exactly those who were added or removed, or whose reasons differ.
- Every route but /healthz needs a caller who has signed in. Only an analyst passes the check for an analyst, and only a reviewer the one for a reviewer.

**These things are checked on every call.**
- The database refuses to take a class's holdings past its shares issued, to give a company a second class of the same name, and to change or delete a sign-off.
- The solver that finds the stakes isn't proved, and nor is the search for some chains in loops. So the stakes have to balance exactly, and those chains have to be real and repeat no company, or the report gets 500.

**These things are only tested.**
- Reading the database and writing the JSON are tested by comparing all three reports with an independent calculation on random groups.
- So are each gap's place, size, reason and order, and which companies have missing votes. `open`, `possible`, `unknown_person` and `complete` all depend on the gaps' sizes.
- Tests show that the solver passes its check, that fractions are in their lowest terms, that the listed chains are the strongest, and that no step of control is repeated or unused.
- Random groups show that more holders never raise a stake by more than `open`, and so never add anyone to a complete report. They also show that ending an exemption only changes a report that shows it.
- Tests show that a sign-off saves the report that was checked, as of one moment, and reads back the same. They also cover reading its entries for its changes, and following those through merges.
- Merges, searches, the rules about names, tokens, which role each route asks for, simultaneous changes, retries, restarts and speed are all only tested.

## Routes
Every route but /healthz needs a bearer token. Any account may use the GET routes, apart from /accounts. The last column says who may use the others.

| Path | Methods | Body | Who changes it |
|-|-|-|-|
| /companies, /people | GET (`?name=` searches), POST | `name` | analyst |
| /companies/:id, /people/:id | GET, PATCH, DELETE | `name` | analyst |
| /people/:id/merge | POST | `duplicate` | analyst |
| /companies/:id/share-classes | GET, POST | `name`, `issued`, `votes_per_share`, `capital_per_share` | analyst |
| /share-classes/:id | GET, PATCH, DELETE | any of those | analyst |
| /share-classes/:id/holdings | GET, POST | `holder`, `shares` | analyst |
| /holdings/:id | GET, PATCH, DELETE | `shares` | analyst |
| /threshold | GET, PUT | `percent`, above 0 and up to 100, with at most 4 places | reviewer |
| /companies/:id/exemption | GET, PUT, DELETE | a `reason` of `listed` or `state_owned` | reviewer |
| /companies/:id/owners | GET (`?chains=`) | | |
| /companies/:id/control | GET | | |
| /companies/:id/disclosure | GET | | |
| /companies/:id/sign-offs | GET, POST | `people`, and an optional `note` | reviewer |
| /sign-offs/:id, /sign-offs/:id/changes | GET | | |
| /accounts | GET, POST | `name`, and a `role` of analyst, reviewer or admin | admin |
| /accounts/:id/token | POST, DELETE | | admin |

- A count of shares is 1 to 10^15. `votes_per_share` and `capital_per_share` are 0 to 1,000,000, and 1 if left out. They weigh a share against those of the company's other classes, for control and for stakes respectively.
- A change that would put more shares in a class than were issued gets 409.
- `?name=` finds the names that contain the text, in either case and however their accents were typed. The accents themselves count, so Muller doesn't find Müller.
- A name has 1 to 200 characters, and gets 400 if they're all white space or invisible.
- The invisible characters are the control characters (U+0000–001F and 007F–009F) and Unicode's default ignorables: U+00AD, 034F, 061C, 115F–1160, 17B4–17B5, 180B–180F, 200B–200F, 202A–202E, 2060–206F, 3164, FE00–FE0F, FEFF, FFA0, FFF0–FFF8, 1BCA0–1BCA3, 1D173–1D17A and E0000–E0FFF. No other character counts as invisible, even one that looks blank, such as U+2800.
- Adding or renaming a class gets 409 if another class of that company has the same name. Names are the same if they differ only in what a search ignores, in white space anywhere, or in invisible characters. They're kept as typed.
- A list has up to 100 `items`. Pass its `next` as `?after=` for more.
- A change that's sent again with the same `idempotency-key` header is made once, except on a token.

### Merges
A merge makes two entries for one person into one, and can't be undone. It keeps the entry at :id, and answers with its `id` and `name`. Companies can't be merged.
- The duplicate's holdings pass to the kept entry, with their ids. Where both hold shares in one class, the kept entry's holding gets the sum, and the other is deleted.
- The duplicate is then gone, and the person has the kept entry's place in the order of entry.
- A `duplicate` that's missing, nobody's or the same as :id gets 400.

### The owners report
This report gives each part of the company as an exact `fraction`, and a `percent` that's rounded down.
- `owners` has each person's `stake`, and whether that alone means that they `must_disclose`. The largest comes first, and ties are in the order of entry.
- An owner's `chains` are the strongest 5 that name no company twice, or up to 100 by `?chains=`. A chain's `links` run from the person down to the customer, each with the `share` held of that company. `other_chains` is the rest of the stake, from weaker chains and from trips round loops.
- `unexplained` is the rest of the company, and `gaps` says where it stops. The reason is `unrecorded_holders`, `no_capital` (no class with capital has been entered) or `closed_loop` (companies that hold all of each other).

### The control report
This report gives counts of votes as strings, since they can pass 2^53.
- `controller` is a person, or null. A company with no votes has none.
- `treasury_votes` are those of the shares that a company holds in itself. Nobody can cast them, so they're in no other count. `total_votes` has all the rest, including shares with no recorded holder and those that a subsidiary holds in its parent. The report and each of its steps give both.
- `blocs` has each person's own and controlled votes in the customer, largest first and with ties in the order of entry. `unattributed_votes` has the rest.
- `steps` shows the majority in each controlled company whose votes were pooled, ending with the customer. A majority may have been enough without some of them.

### The disclosure report
This report says who must be disclosed, and whether anyone else still might be. People are listed by largest stake, and then in the order of entry.
- `disclose` has everyone who has `reasons`: their `stake` reaches the threshold, their bloc of `votes` is above zero and reaches that percentage of `total_votes`, or they have `control`.
- `excused` is the unexplained portion at exempt companies, and `open` is the rest. `excused_gaps` and `open_gaps` say where. An exempt company's recorded holders are still followed.
- A company has *missing votes* if it isn't exempt, and some have no recorded holder or its `total_votes` is 0. `vote_gaps` lists those, among the customer and the companies with a chain of voting shares to it. `excused_vote_gaps` lists the exempt companies that would otherwise be there. Both are in the order of entry.
- In a person's *best case*, their stake grows by `open`. Where votes are missing, they hold the unrecorded ones, or control the company if it has none, and control spreads as usual.
- `possible` has every other holder of a share in the group who has a reason in their best case. An entry has today's `stake` and `votes`, and the best case's `reasons`. `unknown_person` has those of someone who holds nothing. The report is `complete` if both are empty.

### Sign-offs
A sign-off saves the whole disclosure `report`, with an `id`, `signed_by`, `signed_at` and the `note` or null. Nothing changes or removes it, and its customer can no longer be deleted. A report keeps the fields that it had when it was saved, so an older one has no `excused_vote_gaps`. A customer's list has the oldest first, without their reports.
- `people` has the ids in `disclose`, in any order. Any other people get 409, and a repeated id gets 400.
- An incomplete report gets 409 without a note. A note has up to 2,000 characters, and gets 400 if it would be blank as a name.
- Its changes compare the people in its `disclose` with today's. They have today's entries for those `added`, the saved ones for those `removed`, and today's `complete`.
- `changed` has those who are in both and whose `reasons` differ, in today's order. An item has `then`, a list of their saved entries in the saved order, and `now`, today's entry. No other difference counts.
- A saved entry that has since been merged stands for the person who was kept. So a merge removes nobody, and only adds someone who wasn't named under any of their entries. Today's reasons are compared with those that their saved entries had between them, and if they're no longer disclosed, `removed` has each of those entries.

## Limits
- A search counts white space, invisible characters and the kind of apostrophe. So "Cy Stone" doesn't find a name that was entered with two spaces, and O'Brien doesn't find O’Brien. It only knows the letters in Postgres's version of Unicode.
- A report can only be complete for the classes that have been entered. A new class can add someone to it.
- A rename, or a merge into another entry, doesn't show in a sign-off's changes unless the reasons differ.
- A correction or deletion of a holding acts on whatever is there, even the sum from a merge since it was read.
- A sign-off that's under way is saved even if the register changes, or its reviewer's token is revoked.
- An `idempotency-key` lasts a day. After that, a change that's sent again is made again.

### Size
A report gets 30 seconds and 256 MiB, and past those it fails with 504 or 507. It's never approximated. The cost is in the fractions' length, so these times are for the worst share counts, which have 15 digits and differ in every company. The control report took under 0.1 s on each.

| Above the customer | The owners report |
|-|-|
| 10,000 direct holders | 0.1 s |
| A tree of 2,047 companies | 1.4 s |
| A tower of 1,000 | 5 s |
| A ring of 200 | 0.4 s, even with `?chains=100` |
| 60 that all hold each other | 3 s, and 24 s for 100 |
| A tower of 3,000, or a tree of 8,191 | It fails |

Ordinary counts can reach the limit too. With counts of 7 digits that differ in every company, 5,000 companies as direct holders work, but 10,000 fail, as does the tree of 8,191. A web of companies with counts of 9 digits, each held by 4 others, is slow at 200 companies and fails at 400. A group with many long chains can fail with `?chains=100`, so ask for fewer. When many heavy reports run at once, others have to wait, and may get 429.

The disclosure report and a sign-off's changes take about as long as the owners report at each of these sizes, and signing off takes up to 3 s more. slow/full_size.py runs those that work.

A report of over 64 MiB (67,108,864 bytes of JSON) is too large to sign off, so that gets 507 and nothing is saved. That's about 480,000 people with short names. Signing off and a sign-off's changes get 1 GiB. A saved sign-off reads back whatever its size. If the database fails partway, the reply stops short of its `content-length`.

A merge takes 0.6 s for a duplicate with 10,000 holdings, and 7 s for 100,000. One that passes 30 seconds fails.
