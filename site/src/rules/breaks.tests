import ./nights { night, rest, step }

test "a break is due two and a half hours after the last real one" {
  shift = night([
    rest(1, 20, 30), rest(2, 20, 29), step(3, 0, :start(:absent(:away))), step(3, 60, :come_back),
    step(0, 0, :start(:absent(:away))), step(0, 59, :come_back),
  ])
  expect seats.filter_map(seat => due_at(shift, seat)).map(due => due / minute)
    == [150, 180, 150, 210]
  expect not is_overdue(shift, 0, 150 * minute - 1) and is_overdue(shift, 0, 150 * minute)
}
