// What the programs in this folder share. It has no `main`, so it isn't run as a script.
import json
import scorecard { Scorecard }

pub fn check(holds: Bool, rule: Str) {
  if not holds { panic("it should be that {rule}") }
}

pub fn saved_and_read(card: Scorecard) -> Scorecard { json.decode<Scorecard>(json.encode(card)) }
