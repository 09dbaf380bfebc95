// What the scripts in this folder share. It has no main, so it isn't run as one.

// A script can't use `expect`, so it fails by a panic.
pub fn check(holds: Bool, rule: Str) {
  if not holds { panic("it isn't true that {rule}") }
}
