import sim
import system { FakeDisk }
import ./desk { Draft }
import ./operator { Operator, up, with_power_cut }
import ./samples { date, material, noon, station, stored_weight, tipped, visit_of }

with Fs, Disk, FileInfo, FileControl = FakeDisk.new()

const file = "desk/journal.log"

fn start() -> Opened {
  io.make_folders("desk")
  open("desk")
}

fn Opened.make(edit self, change: Change) {
  @journal.commit(edit @desk, change, noon("2027-01-07"))
}

// A morning in which a weight is stored, and tickets are opened, closed and discarded. Receipts are
// tested further down, and switches in switch.tests.
fn morning() -> List<Change> {
  stored = stored_weight("AB12", 7000)
  visit = visit_of("AB12", 9000, [tipped("Timber", 8000, is_contaminated: true)])
  first = Draft { id: 1, visit: visit.edited(:finish_on_stored(material("Concrete"), stored)) }
  second = Draft { id: 2, visit: visit_of("MÜ7", 9000, [tipped("Timber", 6000, trailer: 900)]) }
  var model = Desk()
  model.apply(:store(stored), date("2027-01-07"))
  closing = model.closing(first, :stands, station, noon("2027-01-07"))
  [
    :store(stored),
    :keep(first),
    :keep(second),
    :close(closing),
    :keep(Draft { id: 3, visit }),
    :discard(3),
  ]
}

fn desk_after(count: Size) -> Desk {
  var model = Desk()
  for change in morning()[..count] { model.apply(change, date("2027-01-07")) }
  model
}

fn write_morning() {
  var opened = start()
  for change in morning() { opened.make(change) }
}

test "the desk is the same after a restart" {
  write_morning()
  opened = start()
  expect opened.desk == desk_after(6) and opened.set_aside is none
}

test "a power cut at any point keeps every change that was accepted" {
  var opened = start(), accepted: Size = 0
  with_power_cut(steps: 14, outcomes: 10, () => {
    for change in morning() {
      opened.make(change) catch _ { break }
      accepted += 1
    }
  })

  recovered = start().desk
  expect recovered == desk_after(accepted) or recovered == desk_after(accepted + 1)
}

test "however the disk fails, changes that are tried again are each saved once" {
  var opened = start(), accepted: Size = 0
  changes = morning()
  simulate(
    () => for _ in changes {
      opened.make(changes[accepted]) catch _ { continue }
      accepted += 1
    }
  )

  expect opened.desk == desk_after(accepted)
  for change in changes[accepted..] { opened.make(change) }
  Disk.restart(Sim.below(9))
  restarted = start()
  expect restarted.desk == desk_after(6) and restarted.set_aside is none
}

test "a change that can't be saved isn't made, and can be tried again" {
  var opened = start()
  opened.make(morning()[0])
  if each(false, true) { Fs.free_bytes = 20 } else { Fs.failing_syncs = 1 }
  expect opened.make(morning()[1]) fails io.Error { .. }
  expect opened.desk == desk_after(1)

  Fs.free_bytes = 1_000_000
  opened.make(morning()[1])
  expect start().desk == desk_after(2)
}

test "a change that wasn't saved doesn't come back at the next start" {
  var opened = start()
  opened.make(morning()[0])
  if each(false, true) { Fs.free_bytes = 20 } else { Fs.failing_syncs = 1 }
  expect opened.make(morning()[1]) fails io.Error { .. }

  Fs.free_bytes = 1_000_000
  expect start().desk == desk_after(1)
}

test "an incomplete last line is set aside" {
  write_morning()
  whole = copy Fs.files[file]
  Fs.files[file] = whole[..whole.size - each(1, 2, 30)]
  var opened = start()
  expect opened.desk == desk_after(5)
  expect Fs.files.has("desk/{opened.set_aside else panic("nothing was set aside")}")

  opened.make(morning()[5])
  expect Fs.files[file] == whole
}

test "a journal that's damaged before its end is refused, and left alone" {
  write_morning()
  (from, to, line) = each(("9000", "8900", 2), ("\n", "\r\n", 1))
  damaged = Fs.files[file].replace(from, to)
  Fs.files[file] = damaged
  expect start() fails Damaged { line: reported, .. } and reported == line
  expect Fs.files[file] == damaged
}

test "whichever byte is damaged, no change but the last is dropped" {
  set_time_limit(120s)
  write_morning()
  whole = copy Fs.files[file]
  last_line = (whole[..whole.size - 1].find_last('\n') else panic("it has six lines")) + 1
  (all_but_last, spoiled) = (desk_after(5), each(u8(0), '\n'))
  for at, byte in whole {
    if byte == spoiled { continue }
    var damaged = copy whole
    damaged[at] = spoiled
    Fs.files[file] = damaged
    if at < last_line {
      expect start() fails Damaged { .. }
      expect Fs.files[file] == damaged
    } else {
      opened = start()
      expect opened.desk == all_but_last and opened.set_aside is not none
    }
  }
}

test "a name that looks like the start of an entry doesn't turn a crash into damage" {
  var opened = start()
  visit = visit_of("AB12", 9000).edited(:set_customer(`12345678 {"at":`))
  opened.make(:keep(Draft { id: 1, visit }))
  _ = Fs.files[file].pop()
  expect start().set_aside is not none
}

test "a ticket that doesn't add up is refused, even with a good checksum" {
  body = json.encode(Entry { at: noon("2027-01-07"), change: morning()[3] })
    .replace(`"kg":1000`, `"kg":999`)
  var opened = start()
  for change in morning()[..3] { opened.make(change) }
  io.append_lines("desk/journal.log", "{checksum(body)} {body}\n")
  expect start() fails Damaged { line: 4, .. }
}

test "nothing is added to a journal that another program has cut" {
  var opened = start()
  opened.make(morning()[0])
  Fs.files[file] = []
  expect opened.make(morning()[1]) fails io.Error { reason: :changed, .. }
}

// The first release wrote this, with each kind of change and way of closing that it had. A check
// that's added to the desk runs on old journals too, and mustn't keep a station from starting.
const first_release_journal: [u8] = embed "first_release_journal.txt"

test "a journal from the first release is still read" {
  Fs.files[file] = first_release_journal
  Opened { desk, set_aside, .. } = start()
  expect set_aside is none
  expect desk.ledger.tickets.map(ticket => ticket.total()) == [170.00, 475.00, 925.00, 225.25]
  expect desk.ledger.replaced_by.get(2) == 3 and desk.ledger.tickets[2].visit.stored is not none
  expect desk.empty_weights["AB1"].is_doubtful and desk.empty_weights["CD2"].kg == 3000
  expect desk.drafts.values().map(draft => draft.visit.load.trailer_kg()) == [2000]
}

test "a journal is still read if an earlier release closed a ticket on a revived weight" {
  var opened = start()
  for change in morning()[..2] { opened.make(change) }
  opened.journal.commit(edit opened.desk, morning()[2], noon("2027-04-01"))
  opened.make(morning()[3])

  desk = start().desk
  expect desk.ledger.tickets[0].visit.stored is some(used) and desk.has_outlived(used)
}

// Three tickets are closed and printed, one after another, at the journal's end.
fn three_tickets() {
  var clerk = Operator()
  for truck in ["A1", "B2", "C3"] { _ = clerk.press("v{truck}\r9000\r\rwt8000\r") }
  expect clerk.press("{up}\r\r".repeat(3)).contains("Printed to tickets/000003.txt.")
}

test "damage that covers printed tickets isn't taken for a crash" {
  three_tickets()
  var damaged = copy Fs.files[file]
  for edit byte in damaged[damaged.size - 1500..] { byte = 0 }
  Fs.files[file] = damaged
  expect start() fails Damaged { .. }
  expect Fs.files[file] == damaged
}

type Loss = cut | cut_after_a_line | zeroed | removed
type Percent = Int where 0 <= it <= 100

test "the desk starts just when its journal has every printed ticket" (loss: Loss, kept: Percent) {
  set_time_limit(120s)
  three_tickets()
  tickets_end = Fs.files[file].size
  _ = Operator().press("vD4\r9000\r\rwt8000\rx")
  if each(false, true) { io.remove("desk/tickets/000002.txt") }  // As if its printing had failed.

  var left = copy Fs.files[file]
  var intact = left.size * kept / 100
  if loss is :cut_after_a_line { intact = (left[..intact].find_last('\n') else -1) + 1 }
  if loss is :removed { intact = 0 }
  if loss is :zeroed {
    for edit byte in left[intact..] { byte = 0 }
  } else {
    left.truncate(intact)
  }

  Fs.files[file] = left
  if loss is :removed { io.remove(file) }

  if intact >= tickets_end {
    expect start().desk.ledger.tickets.size == 3
  } else {
    expect start() fails Damaged { .. }
    expect Fs.files[file] == left
  }
}

test "a power cut never leaves a printed ticket that keeps the desk from starting" {
  set_time_limit(120s)
  var clerk = Operator()
  _ = clerk.press("vA1\r9000\r\rwt8000\r\r")
  _ = clerk.press_in_power_cut("\r")

  tickets = start().desk.ledger.tickets.size
  expect tickets == 1 or not io.exists("desk/tickets/000001.txt")
}

test "a journal that has lost a printed receipt is refused, and left alone" {
  var clerk = Operator()
  _ = clerk.press("5nc10\r")
  backup = copy Fs.files[file]
  _ = clerk.press("nc20\rnc30\r")
  Fs.files[file] = backup
  expect start() fails Damaged { reason, .. }
    and reason == "it ends before receipt 000002, but receipts/ goes up to 000003"
  expect Fs.files[file] == backup
}

test "a power cut never leaves a printed receipt whose payment is lost" {
  set_time_limit(120s)
  var clerk = Operator()
  _ = clerk.press("5nc10")
  is_accepted = clerk.press_in_power_cut("\r").contains("ACME paid")

  expect start().desk.balance("ACME") == -10.00
    or not (is_accepted or io.exists("desk/receipts/000001.txt"))
}
