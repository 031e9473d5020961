import bytes
import ./excerpts { Excerpt }
import ./staff

// Each excerpt is a whole program, in stretches on tapes of their own. All ids are the longest.
fn plan_of(excerpt_count: Int, tapes_each: Int, damage_per_tape: Int) -> Plan {
  damage = List.filled_by(damage_per_tape, i => Span { start: 5 * i + 1, end: 5 * i + 2 })
  var basis = Basis { excerpts: [], margin: 0, holdings: Map() }
  for number in 1..=excerpt_count {
    program = Id(number.zero_pad(40))
    length = max(tapes_each, 1) * 5_000
    basis.excerpts.push(Excerpt { number, program, frames: Span { start: 0, end: length } })
    recordings = List.filled_by(tapes_each, i => Recording {
      tape: Id((number * 100 + i).zero_pad(40)),
      position: 0,
      frames: Span { start: i * 5_000, end: (i + 1) * 5_000 },
      damage,
    })

    basis.holdings[program] = Holding { length, recordings }
  }

  plans.plan(basis)
}

data Encoded is bytes.Bytes { plan: Plan }

test "whatever a researcher orders, it comes to under 100 MB, and others can still order" {
  (excerpt_count, tapes_each, damage_per_tape) = each(
    (1, 100, 100),
    (1, 11, 1_000),
    (100, 100, 0),
    (100, 1, 100),
    (100, 1, 0),
    (100, 0, 0),
    (3, 2, 1),
  )
  plan = plan_of(excerpt_count, tapes_each, damage_per_tape)
  size = bytes.encode(Encoded { plan }).size
  var state = State {}
  loop {
    count = issue(edit state, staff.researcher("asha"), plan, Moment.epoch()) catch refusal {
      expect refusal.reason == :full
      break
    }

    expect count * size < 100_000_000
  }

  expect issue(edit state, staff.researcher("ash"), plan, Moment.epoch()) == 1
}

// The second is a full basket on each working day for ten years.
test "a researcher may have 100,000 small orders, or 2,500 of 100 tapes" {
  (excerpt_count, allowed) = each((1, 100_000), (100, 2_500))
  plan = plan_of(excerpt_count, 1, 0)
  asha = staff.researcher("asha")
  var state = State {}
  for number in 1..=allowed {
    expect issue(edit state, asha, plan, Moment.epoch()) == number
  }

  expect issue(edit state, asha, plan, Moment.epoch()) fails Refusal { reason: :full, .. }
}
