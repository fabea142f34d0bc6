// Checks that the order of the bookings, or of the buildings, changes no shift and no amount.
import random
import ./charges
import ./district { Booking, Building, District }
import ./drawing { each_district }
import ./evenings { Break, Evening, each_hundred, random_evening }
import ./samples { booking, example, example_of, gym_with, on_tuesdays }
import ./schedule
import ./sites { Site }
import ./summaries { totals }

test "the order of the bookings doesn't change a bill" (seed: u32) { check_reversed(seed) }

test "the order of the bookings doesn't settle a tie between two custodians" {
  check_reversed(2502854628)
}

fn check_reversed(seed: u32) {
  given = each_district(seed)
  expect charges.plan(District { ..given, bookings: given.bookings.reversed() }).bills
    == charges.plan(given).bills
}

// Two buildings with the same visits, whose custodians change places. Either could be favored.
fn mirrored(take evening: Evening) -> Evening {
  first = evening.sites[0]
  pause = Break { ..evening.breaks[0], before: 0, after: 1 }
  Evening {
    sites: [first, Site { ..first, building: "Annex" }],
    breaks: [pause, Break { ..pause, custodian: "Ben", before: 1, after: 0 }],
    terms: evening.terms,
  }
}

fn check_reordered(evening: Evening) {
  all_sites = evening.with_every_offer()
  expect schedule.plan_buildings(all_sites.reversed(), each_hundred, evening.terms).reversed()
    == schedule.plan_buildings(all_sites, each_hundred, evening.terms)
}

// Few evenings have such a tie, so each seed tries several.
test "the order of the buildings changes no shift and no share" (seed: u32) {
  var rng = random.new(seed)
  for _ in 0..10 {
    check_reordered(random_evening(edit rng))
    check_reordered(mirrored(random_evening(edit rng)))
  }
}

// Ana and Ben change places during their breaks.
fn two_schools(is_adams_first: Bool) -> District {
  var buildings: List<(Text, Building)> = [
    (
      "Lincoln",
      gym_with([on_tuesdays("Ana", "18:00", "21:00"), on_tuesdays("Ben", "13:30", "17:30")]),
    ),
    (
      "Adams",
      gym_with([on_tuesdays("Ana", "12:30", "16:30"), on_tuesdays("Ben", "18:30", "19:30")]),
    ),
  ]
  if is_adams_first { buildings.reverse() }
  District {
    ..example(),
    buildings: Map.of_pairs(buildings),
    bookings: [
      booking("League", "Gym", [12], "16:30", "18:30", 150),
      Booking { ..booking("Fair", "Gym", [12], "14:30", "17:00", 350), building: "Adams" },
      Booking { ..booking("Dance", "Gym", [12], "17:00", "18:30", 150), building: "Adams" },
    ],
  }
}

test "two short breaks between two buildings are divided together, whichever is listed first" {
  expect charges.plan(two_schools(is_adams_first: each(false, true))).cost() == 522.00
}

test "each group's bill is the same whichever of two buildings is listed first" {
  expect totals(two_schools(is_adams_first: true)) == totals(two_schools(is_adams_first: false))
}

test "the buildings' order doesn't settle a tie between two ways to divide the breaks" {
  var given = example_of([
    booking("League", "Gym", [12], "16:30", "17:30", 150),
    Booking { ..booking("Fair", "Gym", [12], "16:30", "21:00", 350), building: "Adams" },
    Booking { ..booking("Dance", "Gym", [12], "17:30", "21:00", 20), building: "Adams" },
  ])
  lincoln = gym_with([on_tuesdays("Ana", "12:00", "16:30"), on_tuesdays("Ben", "18:30", "22:00")])
  adams = gym_with([on_tuesdays("Ben", "12:00", "16:30"), on_tuesdays("Ana", "18:30", "22:00")])
  given.buildings = Map.of_pairs([("Lincoln", lincoln), ("Adams", adams)])
  reordered = District {
    ..given,
    buildings: Map.of_pairs([("Adams", adams), ("Lincoln", lincoln)]),
  }

  expect totals(reordered) == totals(given)
  expect charges.plan(given).buildings.map(one => one.building) == ["Lincoln", "Adams"]
  expect charges.plan(reordered).buildings.map(one => one.building) == ["Adams", "Lincoln"]
}
