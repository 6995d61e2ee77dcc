import system { FakeDisk }

with Fs, Disk, FileInfo, FileControl = FakeDisk.new()

// Loads the sample settings with one piece of their text replaced.
fn load_edited(from: Str, to: Str) -> Site? {
  Fs.files["desk/site.json"] = sample.replace(from, to)
  load("desk")
}

test "a new desk gets the sample settings, in a file to edit" {
  io.make_folders("desk")
  expect load("desk") is none and write_sample("desk") == sample_site()
  expect load("desk") == sample_site()
  expect Fs.files["desk/site.json"] == sample
}

test "the owner's prices are read exactly" {
  expect load_edited("185.00", "190.05")?.materials.first()?.per_tonne == 190.05
}

test "mistakes in the settings are refused" {
  (from, to) = each(
    ("185.00", "-1"),
    ("185.00", "185.001"),
    (`"key": "o"`, `"key": "g"`),
    (`"key": "o"`, `"key": "-"`),
    ("Timber", "Concrete"),
    ("Timber", " "),
    ("Timber", `Tim\u001bber`),
    ("usual_max_kg", "usual_max"),
    (`"empty_weight_days": 90`, `"empty_weight_days": 0`),
  )
  expect load_edited(from, to) fails json.Error { .. }
}

fn load_accounts(listed: Str) -> Site {
  load_edited(`"materials"`, `"accounts": [` + listed + `], "materials"`) else panic("it's there")
}

test "accounts are found by code, however site.json spells it" {
  settings = load_accounts(
    `{"code": "ac-me", "name": "Acme Ltd", "credit_limit": 0}, {"code": "BOB", "name": "Bob"}`
  )
  expect settings.account("ACME")?.credit_limit == 0 and settings.account("ZED") is none
  expect settings.account("BOB") is some(bob) and bob.name == "Bob" and bob.credit_limit is none
}

test "mistakes in the accounts are refused" {
  listed = each(
    `{"code": "AC-ME", "name": "One"}, {"code": "acme", "name": "Other"}`,
    `{"code": " - ", "name": "Acme"}`,
    `{"code": "ACME", "name": " "}`,
    `{"code": "ACME"}`,
    `{"code": "ACME", "name": "Acme", "credit_limit": -0.01}`,
    `{"code": "ACME", "name": "Acme", "credit_limit": 1.005}`,
    `{"code": "ACME", "name": "Acme", "limit": 5}`,
  )
  expect load_accounts(listed) fails json.Error { .. }
}

expect sample_site().amount(1234.5) == "$1,234.50"
expect sample_site().amount(-0.37) == "-$0.37"
expect sample_site().balance(-1665) == "$1,665.00 in credit"
