// A script is a program and not a test, so it has this in place of `expect`.
pub fn check(holds: Bool, complaint: Str) {
  if not holds { panic("{complaint}") }
}
