import ./samples { material, noon, station, stored_weight, tipped, visit_of }
import ./visit { Visit }

fn printed(visit: Visit) -> Text {
  customer_ticket(Ticket(12, visit, noon("2027-01-07")), none, station)
}

test "a mixed load's ticket" {
  legs = [
    tipped("Concrete", 14_000, trailer: 3500),
    tipped("Timber", 9000, is_contaminated: true),
    tipped("General waste", 8940),
  ]
  expect printed(visit_of("AB12", 24_000, legs)) == """
    Sample Transfer Station
    WEIGHBRIDGE TICKET                  000012
    ------------------------------------------
    Vehicle                               AB12
    Customer                              Acme
    Arrived                   2027-01-07 12:00
    Left                      2027-01-07 12:00
    ------------------------------------------
    Arrival weight                   24,000 kg
      After Concrete and trailer     14,000 kg
      After Timber                    9,000 kg
      After General waste             8,940 kg
    Departure weight                  8,940 kg
    Dropped trailer                   3,500 kg
    NET WEIGHT                       11,560 kg
    ------------------------------------------
    Concrete, Bay 3
      6,500 kg at $42.50/t             $276.25
    Timber, Bay 2
      5,000 kg at $95.00/t             $475.00
      Contamination surcharge
      5,000 kg at $90.00/t             $450.00
    General waste, Bay 1
      60 kg, minimum charge             $25.00
    TOTAL                            $1,226.25

    """
}

test "a ticket says when the truck wasn't weighed out" {
  visit = visit_of("AB12", 19_000)
    .edited(:finish_on_stored(material("Timber"), stored_weight("AB12", 10_000)))
  expect printed(visit).contains("Stored empty weight, 2027-01-01  10,000 kg\n")
}

test "a long name is printed whole" {
  name = "Amalgamated Demolition and Salvage Ltd"
  visit = visit_of("AB12", 9000, [tipped("Timber", 7000)]).edited(:set_customer(name))
  expect printed(visit).contains("Customer\n    {name}\n")
}
