# Notes

## Open questions
SPEC.md is silent on these. Each says what the service does until the owner decides otherwise.

- **Does a stake exactly at the threshold call for disclosure?** It does, since a missed owner is worse than an extra one. Some laws say "more than".
- **Does control call for disclosure too?** Only the stake is compared with the threshold. Control is a separate report, and an analyst has to read both.
- **Half of which votes?** Half of all that the issued shares carry. That includes shares with no recorded holder, and those that a company holds in itself, which many laws leave out. So 35 of 100 shares isn't control, even if the company holds 40 of the others.
- **Is there one threshold, or one for each customer?** There's one for the whole service. It's 25% until a reviewer sets it.
- **Do all analysts work for one firm?** They're taken to. Everyone with an account reads the whole register, and any analyst can correct any entry.

## Rules that must always hold
1. The holdings in a share class never exceed the shares issued.
2. A person is reported to control a company only when their own votes, and those of companies that they already control, exceed half. Nobody who has such a majority is missed.
3. A person's stake is the exact sum over every chain, including those that go round companies that hold each other.
4. The stakes and the unexplained portion total exactly one.
5. Everyone whose exact stake reaches the threshold is marked for disclosure, and nobody else is.
6. Only a reviewer sets the threshold, only an analyst changes the register, and a stranger sees nothing.

## Other rules
