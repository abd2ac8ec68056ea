# demand

A conformance suite for the stages of a push stream with backpressure. SPEC.md describes it.
