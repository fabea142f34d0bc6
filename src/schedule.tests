import ./need { Visit }
import ./samples { hours, span, usual_terms, visit }

// Ana works until 10:00 and again from 12:00.
const late = Shift { kind: :stay_late("Ana"), span: Span { start: 600, end: 720 } }
const early = Shift { kind: :come_early("Ana"), span: Span { start: 600, end: 720 } }

fn site(building: Str, visits: [Visit], offers: [Shift]) -> Site {
  Site { building, visits, regular: [], offers }
}

fn shifts(all_sites: [Site]) -> List<Shift> {
  plan_buildings(all_sites, [100], usual_terms)
    .flat_map(plan => plan.extra_shifts.map(extra => extra.shift))
}

test "either end of a break can be worked, or both if they don't meet" {
  visits = [visit("Scouts", 10, span(600, 620)), visit("Choir", 10, span(640, 720))]
  expect shifts([site("Lincoln", visits, [late, early])])
    == [Shift { ..late, span: span(600, 620) }, Shift { ..early, span: span(640, 720) }]
}

test "one custodian isn't counted as two during a break" {
  planned = shifts([site("Lincoln", [visit("League", 200, hours(10, 12))], [late, early])])
  expect planned == [late, Shift { kind: :call_in, span: hours(10, 12) }]
}

test "a custodian isn't in two buildings at once" {
  planned = shifts([
    site("Lincoln", [visit("Scouts", 10, span(600, 690))], [late]),
    site("Adams", [visit("Choir", 10, span(630, 720))], [early]),
  ])
  expect planned
    == [Shift { ..late, span: span(600, 690) }, Shift { kind: :call_in, span: span(630, 720) }]
}
