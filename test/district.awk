# Writes a district's JSON. The script that comes before this one describes the district in its
# BEGIN block, by calling these functions. The zone is Chicago's, and nobody works in a vacation.
#
# A list is one string, with spaces between its items. Times are "HH:MM", and dates "YYYY-MM-DD".

function crowd_limits(limits) {
  gsub(/ /, ",", limits)
  limits_json = limits
}

function school_term(first, last) {
  terms_json = joined(terms_json, object(text("from", first) "," text("to", last)))
}

function holidays(dates) { holidays_json = strings(dates) }

function overtime(name, value) { overtime_json = joined(overtime_json, field(name, value)) }

function premium(day, dollars) { premiums_json = joined(premiums_json, field(day, dollars)) }

function building(name, opening_minutes) {
  building_names[building_count++] = name
  opening_json[name] = field("opening_minutes", opening_minutes)
}

function room(where, name, cleaning_minutes,   json) {
  json = field(name, object(field("cleaning_minutes", cleaning_minutes)))
  rooms_json[where] = joined(rooms_json[where], json)
}

function term_shift(where, custodian, days, from, to,   json) {
  json = text("custodian", custodian) "," list("days", strings(days)) "," times(from, to)
  shifts_json[where] = joined(shifts_json[where], object(json))
}

function book(where, room_name, group, dates, from, to, crowd,   json) {
  json = text("group", group) "," text("building", where) "," text("room", room_name)
  json = json "," list("dates", strings(dates)) "," times(from, to) "," field("crowd", crowd)
  bookings_json[booking_count++] = object(json)
}

# Takes the minutes after midnight.
function clock(minutes) { return sprintf("%02d:%02d", minutes / 60, minutes % 60) }

function date_in_2027(month, day) { return sprintf("2027-%02d-%02d", month, day) }

# The rest of this file does the quoting and the printing.

function joined(items, item) { return items == "" ? item : items "," item }
function object(fields) { return "{" fields "}" }
function field(name, json) { return "\"" name "\": " json }
function text(name, value) { return field(name, "\"" value "\"") }
function list(name, items) { return field(name, "[" items "]") }
function times(from, to) { return text("from", from) "," text("to", to) }

function strings(words) {
  gsub(/[^ ]+/, "\"&\"", words)
  gsub(/" +"/, "\",\"", words)
  return words
}

function print_district(   i, name, json) {
  print "{" text("time_zone", "America/Chicago") "," list("crowd_limits", limits_json) ","
  print list("school_terms", terms_json) ","
  if (holidays_json != "") print list("holidays", holidays_json) ","
  if (premiums_json != "") overtime("premiums", object(premiums_json))
  print field("overtime", object(overtime_json)) ","

  print field("buildings", "{")
  for (i = 0; i < building_count; i++) {
    name = building_names[i]
    json = opening_json[name] "," field("rooms", object(rooms_json[name]))
    json = json "," list("term_shifts", shifts_json[name]) "," list("vacation_shifts", "")
    print (i ? "," : "") field(name, object(json))
  }

  print "}," field("bookings", "[")
  for (i = 0; i < booking_count; i++) print (i ? "," : "") bookings_json[i]
  print "]}"
}

BEGIN { print_district() }
