// Tells how much a Linux control group is being throttled by its processor quota.

pub module

// An agent watches many groups, and one odd file mustn't bring it down.
must not panic

part snapshots, deltas
