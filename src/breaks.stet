// Short breaks, and the boundaries that divide them.
//
// A custodian with a short break between two shifts could stay late after the first or come early
// for the second, perhaps in another building. A plan overworks the break if it takes both and they
// overlap. The break is then divided at a boundary, which is a minute that neither may pass.
import ./overtime { Kind, Shift }
import ./spans { Span }

// Identifies an extension whatever its length, by the minute at which it joins its regular shift.
pub data Anchor { kind: Kind, minute: Int }

// The custodian could stay late in the `building_before` the break, or come early in the one after.
pub data ShortBreak { custodian: Text, span: Span, building_before: Text, building_after: Text }

pub fn ShortBreak.adjoins(self, building: Str) -> Bool {
  @building_before == building or @building_after == building
}

pub fn ShortBreak.late_anchor(self) -> Anchor {
  Anchor { kind: :stay_late(@custodian), minute: @span.start }
}

pub fn ShortBreak.early_anchor(self) -> Anchor {
  Anchor { kind: :come_early(@custodian), minute: @span.end }
}

pub fn anchor(extension: Shift) -> Anchor {
  minute = if extension.kind is :come_early(_) { extension.span.end } else { extension.span.start }
  Anchor { kind: extension.kind, minute }
}

// Cuts an offer short at its boundary, if it has one. Returns none if that leaves nothing.
pub fn narrowed(offer: Shift, boundaries: Map<Anchor, Int>) -> Shift? {
  claim if result is some(kept) { kept.is_part_of(offer) }

  // It keeps every minute on its own side of the boundary, and no others.
  claim every minute: Int {
    (result is some(kept) and kept.span.holds(minute))
      == (offer.span.holds(minute)
        and if boundaries.get(anchor(offer)) is some(cut) {
          if offer.kind is :come_early(_) { minute >= cut } else { minute < cut }
        } else {
          true
        })
  }

  boundary = boundaries.get(anchor(offer)) else return offer
  (start, end) = if offer.kind is :come_early(_) {
    (max(boundary, offer.span.start), offer.span.end)
  } else {
    (offer.span.start, min(boundary, offer.span.end))
  }

  if start < end { Shift { kind: offer.kind, span: Span { start, end } } } else { none }
}
