import json
import time
import tzdata
import ./district { District }
import ./samples

const two_buildings: [u8] = embed "../examples/two_buildings.json"

// Two call-ins overlap for the league's hour. The league pays for half of that hour of the longer
// one, which keeps the building open, and for all of that hour of the other.
test "each line of a report has its own building" {
  expect text(charges.plan(json.decode_strict<District>(two_buildings))) == """
    Extra shifts  When                           Who              Paid for       Cost
    Lincoln       Sat 2027-01-16 08:00 to 13:00  call-in              5:00    $600.00
    Lincoln       Sat 2027-01-16 12:00 to 20:00  call-in              8:00    $960.00
    Adams         Sat 2027-01-16 08:30 to 09:00  Ana comes early      0:30     $30.00
    Total                                                                   $1,590.00

    Bill for League: $180.00
      Lincoln  Sat 2027-01-16 08:00 to 13:00  call-in  $120.00
      Lincoln  Sat 2027-01-16 12:00 to 20:00  call-in   $60.00

    Bill for Scouts: $1,410.00
      Lincoln  Sat 2027-01-16 08:00 to 13:00  call-in          $480.00
      Lincoln  Sat 2027-01-16 12:00 to 20:00  call-in          $900.00
      Adams    Sat 2027-01-16 08:30 to 09:00  Ana comes early   $30.00

    """
}

test "each amount that includes a premium says how much, and the amounts stay aligned" {
  var given = samples.contract_of([
    samples.booking("Dance", "Gym", [16], "19:15", "22:15", 20),
    samples.booking("Scouts", "Library", [15, 16], "22:15", "01:45", 20),
    samples.booking("Camp", "Library", [18], "01:15", "23:45", 20),
  ])
  given.overtime.max_call_in_minutes = 1440
  expect text(charges.plan(given)) == """
    Extra shifts  When                                          Who      Paid for       Cost
    Lincoln       Fri 2027-01-15 22:00 to Sat 2027-01-16 02:00  call-in      4:00    $180.00
    Lincoln       Sat 2027-01-16 19:00 to Sun 2027-01-17 02:00  call-in      7:00    $345.00 (premium $30.00)
    Lincoln       Mon 2027-01-18 01:00 to Tue 2027-01-19 00:00  call-in     23:00  $1,725.00 (premium $690.00)
    Total                                                                          $2,250.00 (premium $720.00)

    Bill for Camp: $1,725.00 (premium $690.00)
      Lincoln  Mon 2027-01-18 01:00 to Tue 2027-01-19 00:00  call-in  $1,725.00 (premium $690.00)

    Bill for Dance: $157.50
      Lincoln  Sat 2027-01-16 19:00 to Sun 2027-01-17 02:00  call-in  $157.50

    Bill for Scouts: $367.50 (premium $30.00)
      Lincoln  Fri 2027-01-15 22:00 to Sat 2027-01-16 02:00  call-in  $180.00
      Lincoln  Sat 2027-01-16 19:00 to Sun 2027-01-17 02:00  call-in  $187.50 (premium $30.00)

    """
}

test "premiums of nothing leave the report as it was" {
  given = samples.example_adding(each(`"premiums": {}`, `"premiums": {"sun": 0}`))
  expect text(charges.plan(given)) == text(charges.plan(samples.example()))
}

fn minute_of(written: Str) -> Int {
  (time.parse(written) else panic("that's a time")).seconds() / 60
}

fn zone_named(name: Str) -> Zone { tzdata.load(name) else panic("that's a zone") }

test "a time that the clocks show twice says which one it is" {
  start = minute_of("2027-11-07T01:30:00-05:00")
  chicago = zone_named("America/Chicago")
  expect when(Span { start, end: start + 45 }, chicago) == "Sun 2027-11-07 01:30 CDT to 01:15 CST"
  expect when(Span { start: start - 60, end: start + 90 }, chicago)
    == "Sun 2027-11-07 00:30 to 02:00"
}

// The clocks go back at 02:00, by half an hour, at 01:00 and at midnight, and then forward.
test "no two spans around a clock change are printed alike" {
  (name, change) = each(
    ("America/Chicago", "2027-11-07T07:00:00Z"),
    ("Australia/Lord_Howe", "2027-04-03T15:00:00Z"),
    ("America/Havana", "2027-11-07T05:00:00Z"),
    ("America/Santiago", "2027-04-04T03:00:00Z"),
    ("America/Chicago", "2027-03-14T08:00:00Z"),
  )
  (time_zone, middle) = (zone_named(name), minute_of(change))
  var printed = Set<Text>()
  for start in middle - 120..middle + 120 by 15 {
    for end in start + 15..middle + 135 by 15 {
      line = when(Span { start, end }, time_zone)
      expect not printed.has(line)
      printed.add(line)
    }
  }
}
