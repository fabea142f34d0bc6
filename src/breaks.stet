// Short breaks, and the boundaries that divide them.
//
// A custodian with a short break between two shifts could stay late after the first or come early
// for the second, perhaps in another building. A plan overworks the break if it takes both and they
// overlap. The break is then divided at a boundary, which is a minute that neither may pass.
import ./overtime { Kind, Shift }
import ./spans { Span }

// The custodian could stay late in the `building_before` the break, or come early in the one after.
pub data ShortBreak { custodian: Text, span: Span, building_before: Text, building_after: Text }

pub fn ShortBreak.adjoins(self, building: Str) -> Bool {
  @building_before == building or @building_after == building
}

// Returns true if the shift is this break's late stay or its early start, whatever its length.
pub fn ShortBreak.is_worked_by(self, shift: Shift) -> Bool {
  match shift.kind {
    :stay_late(name) => shift.span.start == @span.start and name == @custodian
    :come_early(name) => shift.span.end == @span.end and name == @custodian
    :call_in => false
  }
}

// Cuts an offer short at its boundary, if it has one. Returns none if that leaves nothing.
pub fn narrowed(offer: Shift, boundary: Int?) -> Shift? {
  claim if result is some(kept) { kept.is_part_of(offer) }

  // It keeps every minute on its own side of the boundary, and no others.
  claim every minute: Int {
    (result is some(kept) and kept.span.holds(minute))
      == (offer.span.holds(minute)
        and if boundary is some(limit) {
          if offer.kind is :come_early(_) { minute >= limit } else { minute < limit }
        } else {
          true
        })
  }

  limit = boundary else return offer
  (start, end) = if offer.kind is :come_early(_) {
    (max(limit, offer.span.start), offer.span.end)
  } else {
    (offer.span.start, min(limit, offer.span.end))
  }

  if start < end { Shift { kind: offer.kind, span: Span { start, end } } } else { none }
}

// Identifies an extension whatever its length, by the minute at which it joins its regular shift.
data Anchor { kind: Kind, minute: Int }

fn anchor(extension: Shift) -> Anchor {
  minute = if extension.kind is :come_early(_) { extension.span.end } else { extension.span.start }
  Anchor { kind: extension.kind, minute }
}

// The boundary of each break that's divided. `by_anchor` only says which break an extension is in.
pub type Boundaries { minutes: Map<ShortBreak, Int>, by_anchor: Map<Anchor, ShortBreak> }

pub fn Boundaries.new() -> Boundaries { Boundaries { minutes: Map(), by_anchor: Map() } }

pub fn Boundaries.put(edit self, short_break: ShortBreak, minute: Int) {
  ShortBreak { custodian, span, .. } = short_break
  @by_anchor[Anchor { kind: :stay_late(custodian), minute: span.start }] = short_break
  @by_anchor[Anchor { kind: :come_early(custodian), minute: span.end }] = short_break
  @minutes[short_break] = minute
}

// Leaves the break undivided, and returns the boundary that it had.
pub fn Boundaries.remove(edit self, short_break: ShortBreak) -> Int? {
  @minutes.swap_remove(short_break)
}

// Returns the boundary that an extension mustn't pass, if it's in a divided break.
pub fn Boundaries.for_extension(self, extension: Shift) -> Int? {
  @minutes.get(try @by_anchor.get(anchor(extension)))
}

test "a break's two extensions have one boundary, and no other extension has it" {
  span = Span { start: 600, end: 720 }
  lunch = ShortBreak { custodian: "Ana", span, building_before: "Lincoln", building_after: "Adams" }
  own: List<Shift> = [
    Shift { kind: :stay_late("Ana"), span: Span { ..span, end: 690 } },
    Shift { kind: :come_early("Ana"), span: Span { ..span, start: 630 } },
  ]
  others: List<Shift> = [
    Shift { kind: :stay_late("Ben"), span },
    Shift { kind: :stay_late("Ana"), span: Span { start: 720, end: 780 } },
    Shift { kind: :come_early("Ana"), span: Span { start: 540, end: 600 } },
    Shift { kind: :call_in, span },
  ]

  var boundaries = Boundaries()
  boundaries.put(lunch, 700)
  boundaries.put(lunch, 660)
  expect own.all(shift => lunch.is_worked_by(shift) and boundaries.for_extension(shift) == 660)
  expect not others.any(shift => lunch.is_worked_by(shift))
  expect others.all(shift => boundaries.for_extension(shift) is none)

  expect boundaries.remove(lunch) == 660
  expect own.all(shift => boundaries.for_extension(shift) is none)
}
