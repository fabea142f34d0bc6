// Finds where it's cheapest to divide a short break between a late stay and an early start.
import ./cover
import ./need { Shortfall }
import ./overtime { Kind, Shift, Terms }
import ./premiums { PremiumDay }
import ./spans { Span }

// Identifies an extension whatever its length, by the minute at which it joins its regular shift.
pub data Anchor { kind: Kind, minute: Int }

// A late stay and an early start that overlap in one break, and the buildings that they're in.
pub data Clash { late: Anchor, early: Anchor, buildings: List<Text> }

// What one building is short of near a break, the extensions on offer there, and the premium days.
pub data Needs { shortfalls: List<Shortfall>, offers: List<Shift>, days: List<PremiumDay> }

// The whole of the break.
pub fn Clash.span(self) -> Span { Span { start: @late.minute, end: @early.minute } }

pub fn anchor(extension: Shift) -> Anchor {
  minute = if extension.kind is :come_early(_) { extension.span.end } else { extension.span.start }
  Anchor { kind: extension.kind, minute }
}

// Cuts an offer short at its handover, if it has one. Returns none if that leaves nothing.
pub fn narrowed(offer: Shift, handovers: Map<Anchor, Int>) -> Shift? {
  claim if result is some(kept) { kept.is_part_of(offer) }

  // It keeps every minute on its own side of the handover, and no others.
  claim every minute: Int {
    (result is some(kept) and kept.span.holds(minute))
      == (offer.span.holds(minute)
        and if handovers.get(anchor(offer)) is some(cut) {
          if offer.kind is :come_early(_) { minute >= cut } else { minute < cut }
        } else {
          true
        })
  }

  handover = handovers.get(anchor(offer)) else return offer
  (start, end) = if offer.kind is :come_early(_) {
    (max(handover, offer.span.start), offer.span.end)
  } else {
    (offer.span.start, min(handover, offer.span.end))
  }

  if start < end { Shift { kind: offer.kind, span: Span { start, end } } } else { none }
}

// Returns the minute at which it's cheapest to divide the break, and the latest in a tie.
pub fn cheapest_handover(clash: Clash, nearby: [Needs], terms: Terms) -> Int {
  minutes = nearby.flat_map(
    needs => cover.handover_times(clash.span(), needs.shortfalls, needs.offers, terms, needs.days)
  )
  prices = Set.of(minutes).keys().map(minute => {
    handover = Map.of_pairs([(clash.late, minute), (clash.early, minute)])
    (nearby.sum(needs => needs.lowest_price(handover, terms)), minute)
  })

  best = prices.min_by(((price, minute)) => (price, -minute)) else panic("a break has two ends")
  best.1
}

fn Needs.lowest_price(self, handovers: Map<Anchor, Int>, terms: Terms) -> Int {
  offers = @offers.filter_map(offer => narrowed(offer, handovers))
  cover.price(cover.cheapest(@shortfalls, offers, terms, @days), terms, @days)
}
