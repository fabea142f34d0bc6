// Checks that writing a booking as several, back to back, changes no shift and no bill.
import random { Rng }
import ./charges
import ./district { Booking, District }
import ./drawing { random_district, random_hourly_district, random_parts, with_contract }
import ./overtime { Kind }
import ./report
import ./samples { booking, example_of }

test "writing the scouts' afternoon in two parts doesn't change the choir's evening" {
  evening: List<Booking> = [
    booking("League", "Gym", [16], "18:30", "19:30", 350),
    booking("Choir", "Library", [16], "17:30", "19:00", 60),
  ]
  whole =
    charges.plan(example_of([booking("Scouts", "Library", [16], "11:30", "15:30", 20)] + evening))
  parts: List<Booking> = [
    booking("Scouts", "Library", [16], "11:30", "14:00", 20),
    booking("Scouts", "Library", [16], "14:00", "15:30", 20),
  ]
  expect report.text(charges.plan(example_of(parts + evening))) == report.text(whole)
  expect whole.extra_shifts().map(extra => extra.shift.kind) == List.filled(4, Kind.call_in)
  expect whole.cost() == 607.50
  expect whole.bills[2].group == "Scouts" and whole.bills[2].total == 202.50
}

fn check_divided(edit rng: Rng, given: District) {
  var bookings = given.bookings.flat_map(booking => random_parts(edit rng, booking))
  rng.shuffle(edit bookings)
  (whole, divided) = (charges.plan(given), charges.plan(District { ..given, bookings }))
  expect divided.buildings == whole.buildings
  expect divided.bills == whole.bills
}

// Few districts have two cheapest plans, so each seed tries several.
test "dividing bookings into parts changes no extra shift and no bill" (seed: u32) {
  var rng = random.new(seed)
  for _ in 0..5 {
    check_divided(edit rng, random_district(u32(rng.below(1 << 32))))
    check_divided(edit rng, random_hourly_district(u32(rng.below(1 << 32))))
  }
}

test "dividing bookings into parts changes nothing under premiums and a longest call-in" (
  seed: u32,
) {
  var rng = random.new(seed)
  check_divided(edit rng, with_contract(seed, random_district(seed)))
  check_divided(edit rng, with_contract(seed, random_hourly_district(seed)))
}
