import ./planner/plans { Plan }

test "a quote has a note exactly when the search for fewer tapes was cut short" {
  expect quote(Plan { loads: [], clips: [], has_fewest_tapes: true }).lines.is_empty()
  expect quote(Plan { loads: [], clips: [], has_fewest_tapes: false }).lines
    == ["note fewer tapes might do, but the search was cut short"]
}
