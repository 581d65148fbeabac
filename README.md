# Audit Sample Letter Packs

`letterpack` draws a repeatable, value-weighted sample from a list of holdings, and writes
confirmation letters, control lists and a record of the selection. SPEC.md has the brief.
