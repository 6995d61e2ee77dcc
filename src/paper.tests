import ./operator { figure }
import ./samples {
  MaterialIndex, dropped_trailer, material, noon, station, stored_weight, tipped, visit_of,
}
import ./visit { Visit }
import ./weighings { Leg }

fn printed(visit: Visit) -> Text {
  customer_ticket(Ticket(12, visit, :cash, noon("2027-01-07")), [], none, station)
}

test "a mixed load's ticket" {
  legs = [
    tipped("Concrete", 14_000, trailer: 3500),
    tipped("Timber", 9000, is_contaminated: true),
    tipped("General waste", 8940),
  ]
  expect printed(visit_of("AB12", 24_000, legs)) == """
    Sample Transfer Station
    WEIGHBRIDGE TICKET                  000012
    ------------------------------------------
    Vehicle                               AB12
    Customer                              Acme
    Payment                               Cash
    Arrived                   2027-01-07 12:00
    Left                      2027-01-07 12:00
    ------------------------------------------
    Arrival weight                   24,000 kg
      After Concrete and trailer     14,000 kg
      After Timber                    9,000 kg
      After General waste             8,940 kg
    Departure weight                  8,940 kg
    Dropped trailer                   3,500 kg
    NET WEIGHT                       11,560 kg
    ------------------------------------------
    Concrete, Bay 3
      6,500 kg at $42.50/t             $276.25
    Timber, Bay 2
      5,000 kg at $95.00/t             $475.00
      Contamination surcharge
      5,000 kg at $90.00/t             $450.00
    General waste, Bay 1
      60 kg, minimum charge             $25.00
    TOTAL                            $1,226.25

    """
}

test "a ticket says when the truck wasn't weighed out" {
  visit = visit_of("AB12", 19_000)
    .edited(:finish_on_stored(material("Timber"), stored_weight("AB12", 10_000)))
  expect printed(visit).contains("Stored empty weight, 2027-01-01  10,000 kg\n")
}

test "a long name is printed whole" {
  name = "Amalgamated Demolition and Salvage Ltd"
  visit = visit_of("AB12", 9000, [tipped("Timber", 7000)]).edited(:set_customer(name))
  expect printed(visit).contains("Customer\n    {name}\n")
}

test "one that's too wide goes on in the next line" {
  name = "Amalgamated Demolition and Salvage (North) Limited"
  visit = visit_of("AB12", 9000, [tipped("Timber", 7000)]).edited(:set_customer(name))
  expect printed(visit).contains("Customer\nAmalgamated Demolition and Salvage (North)\nLimited\n")
}

type Repeats = Int where 1 <= it <= 30

test "any line fits the paper, and loses nothing but spaces" (text: units.Line, repeats: Repeats) {
  long = (text + each("", " ", "語", "e\u{301}")).repeat(repeats)
  var page = Page {}
  page.spread(long, "-$1,234.50")
  expect page.text.lines().all(line => unicode.display_width(line) <= width)
  expect page.text.words().list().join("") == long.words().list().join("") + "-$1,234.50"
  expect page.text.ends_with(" -$1,234.50\n")
}

type Lump = Int where 1 <= it <= 40_000
type Trip = tip(MaterialIndex, kg: Lump, is_contaminated: Bool, trailer: Lump?) | only_trailer(Lump)
type Trips = List<Trip> where 1 <= it.size <= 10

fn figure_after(lines: [Str], label: Str) -> Int? {
  figure((try lines.first_where(line => line.starts_with(label))).trim_prefix(label))
}

test "a customer who adds up the printed figures gets the printed totals" (trips: Trips) {
  var on_scale = 900_000, legs = List<Leg>()
  for trip in trips {
    match trip {
      :tip(index, tipped_kg, is_contaminated, trailer) => {
        on_scale -= tipped_kg + (trailer else 0)
        legs.push(tipped(station.materials[index].name, on_scale, is_contaminated, trailer else 0))
      }
      :only_trailer(trailer) => {
        on_scale -= trailer
        legs.push(dropped_trailer(on_scale))
      }
    }
  }

  text = printed(visit_of("AB12", 900_000, legs))
  lines = text.lines()
  var net = 0, cents = 0
  for at, line in lines {
    if not line.starts_with("  ") or not line.contains("$") { continue }
    cents += figure(line.cut_last('$').1 else panic("it has an amount"))
    if not lines[at - 1].contains("surcharge") { net += figure(line.cut_text(" kg").0) }
  }

  expect figure_after(lines, "TOTAL") == cents and figure_after(lines, "NET WEIGHT") == net
  expect figure_after(lines, "Arrival weight") == 900_000
  expect figure_after(lines, "Departure weight") == on_scale
  expect net == 900_000 - on_scale - (figure_after(lines, "Dropped trailer") else 0)
}
