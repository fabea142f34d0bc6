import ./samples { hours, span, usual_terms }

test "a call-in is paid for at least the minimum period" {
  expect usual_terms.cost(Shift { kind: :call_in, span: span(0, 1) }) == 135.00
  expect usual_terms.cost(Shift { kind: :call_in, span: hours(0, 3) }) == 135.00
  expect usual_terms.cost(Shift { kind: :call_in, span: span(0, 181) }) == 135.75
}

test "an extension is paid by the minute" {
  expect usual_terms.cost(Shift { kind: :stay_late("Ana"), span: span(0, 10) }) == 6.00
  expect usual_terms.cost(Shift { kind: :come_early("Ana"), span: hours(0, 2) }) == 72.00
}

test "half a cent goes to the custodian" {
  minute = Shift { kind: :stay_late("Ana"), span: span(0, 1) }
  expect Terms { ..usual_terms, extension_rate: 30.29 }.cost(minute) == 0.50
  expect Terms { ..usual_terms, extension_rate: 30.30 }.cost(minute) == 0.51
}
