# Matching Teak Sets

An HTTP service on Postgres for a furniture cooperative. SPEC.md says what it's for.
