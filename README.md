# Who Owns This Company

An HTTP service on Postgres that works out who ultimately owns a company, and who controls it by votes. SPEC.md has the brief, and NOTES.md has the rules.
