# batchq

A TCP queue that issues numbered simulation batches and stops at a target precision. SPEC.md
describes it.
