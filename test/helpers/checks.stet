// Lets a script in test/ fail with the rule that was broken.

pub data CheckFailed { rule: Text }

pub fn check(holds: Bool, rule: Str) {
  if not holds { fail CheckFailed { rule } }
}
