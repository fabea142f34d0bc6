import ./overtime { Kind }
import ./samples { hours }

const day = Date { year: 1970, month: 1, day: 1 }

fn ana(building: Str, span: Span) -> Worked {
  Worked { custodian: "Ana", building, date: day, span }
}

test "a shift may start as the one before it ends, but no sooner" {
  first = ana("Lincoln", hours(6, 10))
  expect first_overlap([first, ana("Adams", hours(10, 14))]) is none
  expect first_overlap([first, ana("Adams", hours(9, 14))]) == ana("Adams", hours(9, 14))
}

test "an offer reaches the limit, or the custodian's shift in another building" {
  own = [ana("Lincoln", hours(6, 10)), ana("Adams", hours(11, 14)), ana("Adams", hours(14, 16))]
  expect offers(own, 0, 120).map(offer => offer.span) == [hours(4, 6), hours(10, 11)]
  expect offers(own, 1, 120) == [Shift { kind: :come_early("Ana"), span: hours(10, 11) }]
  expect offers(own, 2, 120) == [Shift { kind: :stay_late("Ana"), span: hours(16, 18) }]
}

test "shifts are workable unless two of one custodian's overlap" {
  kinds: List<Kind> = [:stay_late("Ana"), :come_early("Ana"), :stay_late("Ben"), :call_in]
  (a, b, start) = (each(0..4), each(0..4), each(0..7))
  shifts: List<Shift> = [
    Shift { kind: kinds[a], span: hours(3, 5) },
    Shift { kind: :come_early("Ana"), span: hours(20, 21) },
    Shift { kind: kinds[b], span: hours(start, start + 2) },
  ]
  is_one_custodian = (a <= 1 and b <= 1) or (a == 2 and b == 2)
  expect is_workable(shifts) == not (is_one_custodian and 2 <= start <= 4)
}
