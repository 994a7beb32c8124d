// Tells how much a Linux control group, or each in a tree, is throttled by its processor quota.

pub module

import grants
import io
import system

// An agent watches many groups, and one odd file mustn't bring it down.
must not panic

// Reading one group, and following it from poll to poll.
part snapshots, parsing, folders, reads, deltas, long_deltas, tracking

// Watching a tree.
part searching, watching, ancestors, ranking

// Spec functions and lemmas, which only claims use.
part formats, read_rules, tracker_rules, tree_rules, proofs/fractions
