import ./samples { hours, premium_day, span, usual_terms }

test "a call-in is paid for at least the minimum period" {
  expect usual_terms.cost(Shift { kind: :call_in, span: span(0, 1) }, []) == 135.00
  expect usual_terms.cost(Shift { kind: :call_in, span: hours(0, 3) }, []) == 135.00
  expect usual_terms.cost(Shift { kind: :call_in, span: span(0, 181) }, []) == 135.75
}

test "an extension is paid by the minute" {
  expect usual_terms.cost(Shift { kind: :stay_late("Ana"), span: span(0, 10) }, []) == 6.00
  expect usual_terms.cost(Shift { kind: :come_early("Ana"), span: hours(0, 2) }, []) == 72.00
}

test "half a cent goes to the custodian" {
  minute = Shift { kind: :stay_late("Ana"), span: span(0, 1) }
  expect Terms { ..usual_terms, extension_rate: 30.29 }.cost(minute, []) == 0.50
  expect Terms { ..usual_terms, extension_rate: 30.30 }.cost(minute, []) == 0.51
}

test "a premium is on top of either rate, for the minutes that are on its day" {
  days = [premium_day(hours(24, 48), 15.00), premium_day(hours(48, 72), 30.00)]
  expect usual_terms.cost(Shift { kind: :stay_late("Ana"), span: hours(23, 25) }, days) == 87.00
  expect usual_terms.cost(Shift { kind: :call_in, span: hours(46, 50) }, days) == 270.00
}

test "a minimum period is placed wherever costs least, but in one piece" {
  days = [premium_day(hours(24, 48), 15.00)]
  expect usual_terms.cost(Shift { kind: :call_in, span: each(hours(23, 24), hours(48, 49)) }, days)
    == 135.00
  expect usual_terms.cost(Shift { kind: :call_in, span: each(hours(25, 26), hours(46, 47)) }, days)
    == 165.00

  // The only cheap day is shorter than the minimum, so neither end of the choice is the cheapest.
  terms = Terms { ..usual_terms, min_call_in_minutes: 1440 }
  around = [premium_day(hours(0, 24), 30.00), premium_day(hours(47, 71), 15.00)]
  expect terms.cost(Shift { kind: :call_in, span: hours(30, 31) }, around) == 1095.00
}

test "the rate and the premium are rounded together" {
  minute = Shift { kind: :stay_late("Ana"), span: span(0, 1) }
  terms = Terms { ..usual_terms, extension_rate: 30.20 }
  expect terms.cost(minute, [premium_day(hours(0, 24), 0.09)]) == 0.50
  expect terms.cost(minute, [premium_day(hours(0, 24), 0.10)]) == 0.51
}
