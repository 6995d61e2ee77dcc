import system { FakeDisk }

with Fs, Disk, FileInfo, FileControl = FakeDisk.new()

// Loads the sample settings with one piece of their text replaced.
fn load_edited(from: Str, to: Str) -> Site? {
  Fs.files["desk/site.json"] = sample.replace(from, to)
  load("desk")
}

test "a new desk gets the sample settings, in a file to edit" {
  io.make_folders("desk")
  expect load("desk") is none and write_sample("desk") == sample_site()
  expect load("desk") == sample_site()
  expect Fs.files["desk/site.json"] == sample
}

test "the owner's prices are read exactly" {
  expect load_edited("185.00", "190.05")?.materials.first()?.per_tonne == 190.05
}

test "mistakes in the settings are refused" {
  (from, to) = each(
    ("185.00", "-1"),
    ("185.00", "185.001"),
    (`"key": "o"`, `"key": "g"`),
    (`"key": "o"`, `"key": "-"`),
    ("Timber", "Concrete"),
    ("Timber", " "),
    ("Timber", `Tim\u001bber`),
    ("usual_max_kg", "usual_max"),
    (`"empty_weight_days": 90`, `"empty_weight_days": 0`),
  )
  expect load_edited(from, to) fails json.Error { .. }
}

expect sample_site().amount(1234.5) == "$1,234.50"
