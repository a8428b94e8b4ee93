# Copies for Book Club Night

An HTTP service that gathers copies of a title for a book club. SPEC.md describes it.
