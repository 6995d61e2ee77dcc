// The station's own settings: its materials, prices and bays, and how far it trusts a stored empty
// weight. The owner keeps them in site.json.
import io
import json { Json }
import ./account { Account, Accounts }
import ./units { Kg, Line, Money, Name }

// A new desk starts with these settings.
const sample: [u8] = embed "sample_site.json"

pub type Price = Money where 0 <= it <= 1_000_000_000, "must be 0 to 1,000,000,000"

// The key that chooses a material.
pub type Key = Text
  where it.size == 1 and (it[0] is 'a'..='z' or it[0] is '0'..='9'),
    "must be one lower-case letter or digit"

pub type Days = Int where 1 <= it <= 36_500

pub data Material {
  key: Key,
  name: Name,
  bay: Name,
  per_tonne: Price,
  minimum: Price,
  surcharge_per_tonne: Price,
  // A drop-off that's heavier than this suggests that a trailer was left with it.
  usual_max_kg: Kg? = none,
}

pub data Site {
  name: Name,
  currency: Line,
  // How long a stored empty weight is good for, counting the day on which it's weighed.
  empty_weight_days: Days,
  // How far an empty truck may be from its stored weight, for fuel, mud and passengers.
  tolerance_kg: Kg,
  // A truck that's lighter than its stored weight by this much may have dropped a trailer.
  lightest_trailer_kg: Kg,
  materials: Materials,
  accounts: Accounts = [],
}

pub Site is Json

type Materials = List<Material>
  where are_distinct(it), "must have at least one, and no key or name twice"

fn are_distinct(materials: [Material]) -> Bool {
  not materials.is_empty()
    and materials.all(
      one => materials.count(other => other.key == one.key or other.name == one.name) == 1
    )
}

// Reads the folder's site.json, or returns none if it has none.
pub fn load(folder: Path) -> Site? {
  path: Path = "{folder}/site.json"
  if not io.exists(path) { return none }
  json.decode_strict<Site>(io.read(path))
}

// Gives a new folder the sample as its site.json, for the owner to edit.
pub fn write_sample(folder: Path) -> Site {
  io.save_new("{folder}/site.json", sample)
  sample_site()
}

pub fn sample_site() -> Site {
  json.decode_strict<Site>(sample) catch e { panic("the sample site is invalid: {e}") }
}

pub fn Site.account(self, code: Str) -> read Account? {
  claim if result is some(found) {
    found.code.spelled == code and @accounts.has(found)
  } else {
    not @accounts.any(listed => listed.code.spelled == code)
  }

  @accounts.first_where(listed => listed.code.spelled == code)
}

pub fn Site.amount(self, money: Money) -> Text {
  "{if money < 0 { "-" } else { "" }}{@currency}{money.abs().text().with_commas()}"
}

// What an account owes, or has paid ahead.
pub fn Site.balance(self, money: Money) -> Text {
  if money < 0 { "{@amount(-money)} in credit" } else { @amount(money) }
}
