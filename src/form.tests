import system { FakeDisk }
import ./operator { Operator, clear_line, figure }
import ./samples { MaterialIndex, station, with_codes }

with Fs, Disk, FileInfo, FileControl = FakeDisk.new()

const three_dirty_loads = "vT1\r12000\r\rwg11000\rxwo10000\rxwt8950\rx"

test "six rows of charges are shown whole" {
  expect Operator()
    .press(three_dirty_loads)
    .contains(
      "General waste $185.00 Surcharge $90.00 Green waste $80.00 Surcharge $105.00 "
        + "Timber $99.75 Surcharge $94.50 Total $654.25"
    )
}

test "if a notice leaves room for five, the last says what the rest come to" {
  expect Operator()
    .press("{three_dirty_loads}s")
    .contains("Surcharge $105.00 2 more $194.25 Total $654.25")
}

// A heavy load brings a warning, which takes room from the rest of the form.
data Load { material: MaterialIndex, is_heavy: Bool, is_clean: Bool }
type Loads = List<Load> where it.size <= 14
type Extra = Int where 0 <= it <= 12

fn expect_charges_add_up(loads: [Load], size: (Int, Int), currency: units.Line, last_keys: Str) {
  var operator = Operator(settings: Site { ..station, currency }), on_scale = 900_000
  operator.session.resize(size)
  var keys = "vT1\r{on_scale}\r\r"
  for load in loads {
    on_scale -= if load.is_heavy { 60_037 } else { 37 }
    keys += "w{station.materials[load.material].key}{on_scale}\r{if load.is_clean { "" } else { "x" }}"
  }

  // The charges are between the form's rule and its total.
  screen = operator.screen_after(keys + last_keys)
  form = screen.lines().filter_map(line => line.cut_text("││").1?.trim_suffix("│").trim())
  rule = form.find_where(row => row.starts_with("───")) else panic("there's no rule")
  total = form.find_where(row => row.starts_with("Total")) else panic("there's no total")
  rows = form[rule + 1..total]
  expect not form[rule..=total].any(row => row.ends_with("…"))
  expect rows.sum(row => figure(row)) == figure(form[total])

  charged = Set.of(loads.map(load => load.material)).size
    + Set.of(loads.filter(load => not load.is_clean).map(load => load.material)).size
  expect min(charged, 5) <= rows.size <= charged
  if rows.size < charged {
    expect rows[rows.size - 1].starts_with("{charged - rows.size + 1} more")
  }
}

test "whatever is on the form, its charges are whole and add up to the total" (
  loads: Loads,
  columns: Extra,
  rows: Extra,
  has_notice: Bool,
) {
  set_time_limit(120s)
  expect_charges_add_up(loads, (80 + columns, 24 + rows), "$", if has_notice { "s" } else { "" })
}

test "so they are with every charge, more warnings than fit, and a long currency sign" {
  loads = List.filled_by(24, at => Load { material: at % 6, is_heavy: at % 6 < 3, is_clean: false })
  expect_charges_add_up(loads, (80, 24), each("$", "белорусских рублей "), each("", "s"))
}

test "a very long code takes no room from them, on the form or in a notice" {
  code = "A".repeat(1500)
  var operator = Operator(settings: with_codes([code]))
  _ = operator.tip("T2", 10_000, 9000, "pa\x1b[200~{code}\x1b[201~\r\r\r")
  screen = operator.press("{three_dirty_loads}n{clear_line}T2\r")
  expect screen.contains("$105.00 2 more $194.25 Total $654.25 Payment: Account AAA")
}
