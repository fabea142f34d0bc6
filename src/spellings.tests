// Checks which spellings are the same name, and that a spelling changes no amount.
import random { Rng }
import unicode
import ./charges
import ./district { Booking, Building, District, Name }
import ./drawing { pick, random_district }
import ./report
import ./samples { booking, example_of, example_with, regular_shift }
import ./summaries { accounts, answer, totals }
import ./timetable

test "two spellings of a group's name are one group" {
  found = timetable.lay_out(example_with("Troop 12", " chess CLUB")).sites[0].visits
  expect found.count(visit => visit.group == "Chess Club") == 3
}

test "a small letter doesn't move a name down the order, or cost its group the odd cent" {
  var given = example_with("45.00", "45.01")
  holiday = Booking { ..given.bookings[3], dates: given.bookings[3].dates[1..] }
  given.bookings = [Booking { ..holiday, group: "Band" }, Booking { ..holiday, group: "art club" }]
  expect totals(given) == ["art club 67.52", "Band 67.51"]
}

fn troop(name: Name, day: Int) -> Booking { booking(name, "Library", [day], "10:00", "12:00", 60) }

test "a group is the same whatever white space is between its words" {
  respaced = Name(each("Troop\u{a0}12", "Troop  12", "Troop\t12"))
  expect answer(example_of([troop("Troop 12", 16), troop(respaced, 16)]))
    == "bookings[1]: its group already has that room on 2027-01-16, in bookings[0]"
  expect totals(example_of([troop("Troop 12", 16), troop(respaced, 9)])) == ["Troop 12 270.00"]
  expect totals(example_of([troop(respaced, 16), troop("Troop 12", 9)])) == ["{respaced} 270.00"]
}

test "a name with no space between its words is another group" {
  expect totals(example_of([troop("Troop 12", 16), troop("Troop12", 9)]))
    == ["Troop 12 135.00", "Troop12 135.00"]
}

test "a custodian is the same whatever white space is between their names" {
  var given = example_of([troop("Troop 12", 16)])
  edit building = samples.lincoln(edit given)
  building.term_shifts[0].custodian = "Mary Lee"
  building.term_shifts[1].custodian = "Mary  Lee"
  expect answer(given) == "Mary Lee has two shifts at once on 2027-01-11"
}

test "the names of buildings and rooms have to be spaced exactly" {
  var given = example_with("Library", "Old Library")
  given.bookings[0].room = "Old  Library"
  expect answer(given) == `bookings[0]: its building has no room named "Old  Library"`

  given = example_with("Lincoln", "Lincoln High")
  given.bookings[0].building = "Lincoln  High"
  expect answer(given) == `bookings[0]: there's no building named "Lincoln  High"`
}

test "a custodian is spelled as in the first building that they work in" {
  var given = example_of([booking("Choir", "Library", [12], "19:00", "21:30", 20)])
  given.buildings["Adams"] = Building {
    ..samples.lincoln(given),
    term_shifts: [regular_shift("BEN", [:sat], "08:00", "12:00")],
    vacation_shifts: [],
  }

  expect report.text(charges.plan(given)).contains("Ben stays late")
  expect totals(given) == ["Choir 27.00"]

  given.buildings =
    Map.of(given.buildings.entry_list().reversed(), entry => (entry.key, entry.value))
  expect report.text(charges.plan(given)).contains("BEN stays late")
  expect totals(given) == ["Choir 27.00"]
}

fn respelled(edit rng: Rng, name: Str) -> Name {
  spellings: List<Text> = [name.lower_ascii(), name.upper_ascii(), " {name} "]
  Name(pick(edit rng, spellings))
}

test "the way that names are typed changes nothing but their spelling on the bills" (seed: u32) {
  given = random_district(seed)
  var rng = random.new(seed), retyped = copy given
  for edit booking in retyped.bookings { booking.group = respelled(edit rng, booking.group) }
  for _, edit building in retyped.buildings {
    for edit shift in building.term_shifts {
      shift.custodian = respelled(edit rng, shift.custodian)
    }
  }

  expect accounts(retyped).map(row => row.lower_ascii())
    == accounts(given).map(row => row.lower_ascii())
}

// Puts "The" before a name, with any run of white space between them or with one plain space. So
// the white space is the first thing that tells two names apart.
fn with_article(edit rng: Rng, name: Str, is_plain: Bool) -> Name {
  spaces: List<Text> = [" ", "\t", "\n", "\u{85}", "\u{a0}", "\u{2003}", "\u{202f}", "\u{3000}"]
  gap = List.filled_by(1 + rng.below(3), _ => pick(edit rng, spaces)).join("")
  Name(if is_plain { "The {name}" } else { "The{gap}{name}" })
}

fn with_articles(seed: u32, is_plain: Bool) -> District {
  var rng = random.new(seed), given = random_district(seed)
  for edit booking in given.bookings {
    booking.group = with_article(edit rng, booking.group, is_plain)
  }

  for _, edit building in given.buildings {
    for edit shift in building.term_shifts {
      shift.custodian = with_article(edit rng, shift.custodian, is_plain)
    }

    for edit shift in building.vacation_shifts {
      shift.custodian = with_article(edit rng, shift.custodian, is_plain)
    }
  }

  given
}

fn unspaced(text: Text) -> Text { unicode.words(text).join("") }

test "the white space inside names changes nothing but their spelling" (seed: u32) {
  (spaced, plain) = (with_articles(seed, is_plain: false), with_articles(seed, is_plain: true))
  expect accounts(spaced).map(unspaced) == accounts(plain).map(unspaced)
  if plain.bookings.first() is some(again) {
    twice = District { ..spaced, bookings: spaced.bookings + [again] }
    expect charges.plan(twice) fails :room_booked_twice(_)
  }
}
