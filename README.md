# Glass Between Process Steps

An HTTP service that enforces waiting limits between display manufacturing steps. SPEC.md has the
brief, and NOTES.md the rules.
