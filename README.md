# Pruning contest test sets

An HTTP service on Postgres that keeps a programming olympiad team's tests. SPEC.md describes it.
