// A conformance suite for the stages of a push stream with backpressure.

pub module
