// What the scripts use in place of `expect`. It has no main, so it isn't run as a script itself.

pub fn check(is_true: Bool, what: Str) {
  if not is_true { panic("it isn't so that {what}") }
}
