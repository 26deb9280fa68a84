// How the full-size runs in test/ and bench/ report a rule that's been broken.

pub data Broken { rule: Text }

Broken is Shown {
  fn text(self) -> Text { @rule }
}

pub fn check(holds: Bool, rule: Str) {
  if not holds { fail Broken { rule } }
}

pub fn check_flushes_are_shared(rolls: Int, flushes: Size) {
  check(flushes * 5 <= rolls, "the lanes hardly shared their flushes")
}
