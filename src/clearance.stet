// Decides whether a fixture's parts can last through a tour.
import json { Json }
import ./history { exact_ms }
import ./hours { Figure, Figures, Hours, Range }
import ./state { Kind }

pub data Wear { part: Text, life: Hours, used: Range }

// `hours_left` is the life that's sure to remain, and is negative if the part may be past its life.
pub data PartCheck is Json {
  id: Text,
  lasts: Bool,
  hours_left: Figure,
  life_hours: Hours,
  hours: Figures,
}

pub type Verdict = cleared | too_little_life | missing_parts | no_parts
pub Verdict is Json

pub data Clearance { verdict: Verdict, missing: List<Kind>, parts: List<PartCheck> }

// Whether a part that has run this many milliseconds would still be within its life after the tour.
spec fn survives(life: Hours, used: Int, tour: Hours) -> Bool {
  used + exact_ms(tour) <= exact_ms(life)
}

// Whether a line of the answer is about this part, and says just what life it's sure to have left.
spec fn describes(check: PartCheck, wear: Wear, tour: Hours) -> Bool {
  left = exact_ms(wear.life) - wear.used.high
  check.id == wear.part
    and check.lasts == survives(wear.life, wear.used.high, tour)
    and 0 <= left - exact_ms(check.hours_left) < exact_ms(0.01)
}

fn check_part(wear: Wear, tour: Hours) -> PartCheck {
  claim result.lasts == survives(wear.life, wear.used.high, tour)

  used = wear.used.figures()
  hours_left = wear.life - used.high
  PartCheck {
    id: wear.part,
    lasts: hours_left >= tour,
    hours_left,
    life_hours: wear.life,
    hours: used,
  }
}

// `missing` is the kinds of part that the fixture has lost, and `tour` is how many hours it would
// run.
pub fn assess(fitted: [Wear], take missing: List<Kind>, tour: Hours) -> Clearance {
  spec all_last = every wear in fitted { survives(wear.life, wear.used.high, tour) }
  claim (result.verdict is :cleared) == (fitted.size > 0 and missing.size == 0 and all_last)

  claim result.parts.size == fitted.size
    and every i, wear in fitted { describes(result.parts[i], wear, tour) }

  // No part of a cleared fixture outlives its rating on tour, wherever in its range the truth is.
  claim if result.verdict is :cleared {
    every wear in fitted {
      every truth: Int {
        if wear.used.low <= truth <= wear.used.high { survives(wear.life, truth, tour) }
      }
    }
  }

  parts = fitted.map(wear => check_part(wear, tour))
  verdict: Verdict = if parts.is_empty() {
    :no_parts
  } else if not missing.is_empty() {
    :missing_parts
  } else if parts.all(part => part.lasts) {
    :cleared
  } else {
    :too_little_life
  }

  Clearance { verdict, missing, parts }
}

test "a part may use the last of its life, but not a millisecond more" {
  hour = 3_600_000
  fan = Wear { part: "fan", life: 9_000, used: Range {} }
  lamp = Wear { part: "lamp", life: 750, used: Range { high: 700 * hour } }
  expect assess([fan, lamp], [], 50).verdict == :cleared
  expect assess([fan, Wear { ..lamp, used: Range { high: 700 * hour + 1 } }], [], 50).verdict
    == :too_little_life
  expect assess([], [], 50).verdict == :no_parts
}
