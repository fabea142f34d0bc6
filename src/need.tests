import ./samples { hours, visit }

const limits: List<Crowd> = [100, 300]

// Returns each shortfall's span, and how many custodians it's missing.
fn missing(visits: [Visit], staff: [Span]) -> List<(Span, Int)> {
  shortfalls(spans.all_time, visits, limits, staff).map(found => (found.span, found.missing()))
}

test "a crowd needs another custodian only when it's above a limit" {
  (people, custodians) = each((1, 1), (100, 1), (101, 2), (300, 2), (301, 3), (1_000_000, 3))
  expect required([visit("Scouts", Crowd(people), hours(0, 1))], limits, 0) == custodians
}

test "an empty building needs nobody" { expect missing([], []) == [] }

test "only the time after the regular shift is short" {
  expect missing([visit("Scouts", 20, hours(17, 20))], [hours(10, 18)]) == [(hours(18, 20), 1)]
  expect missing([visit("Scouts", 20, hours(17, 20))], [hours(18, 20), hours(10, 18)]) == []
}

test "crowds add up while their events overlap" {
  visits = [visit("Choir", 60, hours(19, 22)), visit("Scouts", 60, hours(18, 20))]
  expect missing(visits, [hours(14, 22)]) == [(hours(19, 20), 1)]
}

test "opening up and cleaning take one custodian, whatever the crowd" {
  game = Visit { group: "League", crowd: 400, event: hours(10, 12), stay: hours(9, 13) }
  expect missing([game], []) == [(hours(9, 10), 1), (hours(10, 12), 3), (hours(12, 13), 1)]
}
