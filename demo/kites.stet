// Made-up plans, in meters and degrees. Some measures were typed, and the others are worked out
// from those and need all of their digits.

import ./plan { Measure, Plan }

pub fn all() -> List<(Text, Plan)> { [("diamond", diamond()), ("delta", delta()), ("box", box())] }

fn diamond() -> Plan {
  spine = 1.3
  spar = 1.1
  nose = spine / 4.0
  plan_of([
    ("spine", spine),
    ("cross spar", spar),
    ("nose to spar", nose),
    ("leading edge", (nose * nose + spar * spar / 4.0).sqrt()),
    ("sail area", spine * spar / 2.0),
    ("sail thickness", 0.000045),
  ])
}

fn delta() -> Plan {
  span = 2.4
  keel = 0.95
  tow_offset = 0.0
  plan_of([
    ("span", span),
    ("keel", keel),
    ("wing spar", (keel * keel + span * span / 4.0).sqrt()),
    ("spreader", span / 3.0),
    ("washout", -1.5),
    ("right tow offset", tow_offset),
    ("left tow offset", -tow_offset),
  ])
}

fn box() -> Plan {
  side = 0.5
  plan_of([
    ("longeron", 1.0),
    ("cell side", side),
    ("cell depth", 0.1 + 0.2),
    ("diagonal", side * F64(2).sqrt()),
    ("line length", 120.0),
  ])
}

fn plan_of(measures: [(Str, F64)]) -> Plan {
  Plan { measures: measures.map(((name, value)) => Measure { name, value }) }
}
