// The scripts in this folder run the built package on large inputs, and time it. They're programs,
// which `stet test --scripts` runs, so they use `confirm` where the tests in tests/ use `expect`.

pub data Failed { what: Text }

pub fn confirm(what: Str, holds: Bool) {
  if not holds { fail Failed { what } }
}
