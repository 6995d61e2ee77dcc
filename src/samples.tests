// Values that the tests share, with the sample site's materials and prices.
import json
import time { Date }
import zone { LocalTime }
import ./account { Account, ListedCode }
import ./empty_weight { EmptyWeight }
import ./identifier { Vehicle }
import ./site { Material, Site }
import ./units { Kg }
import ./visit { Visit }
import ./weighings { Leg, Tip }

pub const station = site.sample_site()

// A position in `station.materials`.
pub type MaterialIndex = Int where 0 <= it < 6

pub const acme = Account {
  code: ListedCode { spelled: "ACME" },
  name: "Acme Ltd",
  credit_limit: 1110.00,
}

pub const bob = Account { code: ListedCode { spelled: "BOB" }, name: "Bob's Bins" }

pub const with_accounts = Site { ..station, accounts: [bob, acme] }
pub const with_acme = Site { ..station, accounts: [acme] }
pub const without_acme = Site { ..station, accounts: [bob] }

// The sample site, as it's read from a site.json that lists these accounts.
pub fn with_codes(codes: [Str]) -> Site {
  listed = codes.map(code => `{"code": "` + code + `", "name": "Haulier"}`).join(",")
  json.decode_strict<Site>(
    json.encode(station).replace(`"accounts":[]`, `"accounts":[` + listed + "]")
  )
}

// The last release before accounts wrote this on 2027-01-07. Ticket 1 is T1's, for $925.00, and its
// customer is "Acme". T2 is open at $185.00, and so is a correction of ticket 1 to $888.00.
pub const journal_before_accounts: [u8] = embed "before_accounts_journal.txt"

pub fn material(name: Str) -> Material {
  station.materials.first_where(each_one => each_one.name == name) else panic("there's no {name}")
}

pub fn tipped(name: Str, after: Kg, is_contaminated: Bool = false, trailer: Kg = 0) -> Leg {
  Leg { tip: Tip { material: material(name), is_contaminated, trailer }, after }
}

pub fn dropped_trailer(after: Kg) -> Leg { Leg { tip: none, after } }

pub fn date(text: Str) -> Date { Date.parse(text) else panic("{text} isn't a date") }

pub fn noon(day: Str) -> LocalTime {
  LocalTime { date: date(day), time: time.TimeOfDay { hour: 12, minute: 0, second: 0, ms: 0 } }
}

pub fn visit_of(truck: Vehicle, arrival: Kg, legs: List<Leg> = []) -> Visit {
  var visit = Visit(truck, "Acme", noon("2027-01-07"), arrival)
  for leg in legs { visit = visit.edited(:add_leg(leg)) }
  visit
}

// It's good through 2027-03-31.
pub fn stored_weight(truck: Vehicle, kg: Kg) -> EmptyWeight {
  EmptyWeight(truck, kg, date("2027-01-01"), 90)
}
