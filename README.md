# Shopping Session Buddies

Simulated web servers pair up to protect shopping sessions. SPEC.md has the brief, and NOTES.md has
the rules.
