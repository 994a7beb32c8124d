// Tells how much a Linux control group is being throttled by its processor quota.

pub module

// An agent watches many groups, and one odd file mustn't bring it down.
must not panic

part snapshots, deltas, parsing

pub type ReadError =
  | no_controller  // The group has no quota setting, as when its cpu controller is off.
  | malformed(BadField)

// A field that's missing, repeated, or not a value that the kernel writes.
pub data BadField { file: Text, field: Text }

pub ReadError is Shown {
  fn text(self) -> LogLine {
    match self {
      :no_controller => "the group has no processor quota setting"
      :malformed(bad) => "{bad.file} has no valid {bad.field}"
    }
  }
}
