// Whole shifts: any keys in any order, and the real program through kills and power cuts.
import json
import system { FakeDisk }
import extra/tui
import server/scenarios { HostProcess, becomes_true, power_loss, read_file, start_command, wait }
import ./main
import ./operator { Operator, clear_line, delete, down, escape, left, up }
import ./samples

type Truck = Int where 1 <= it <= 3
type Hundreds = Int where 1 <= it <= 60

table Key      | text: Str {
  enter        | "\r"
  back         | escape
  tab          | "\t"
  above        | up
  below        | down
  earlier      | left
  remove       | delete
  contaminated | "x"
  stored       | "st"
  material     | "mc"
  trailer_only | "m-"
  discard      | "d"
  correct      | "2c"
  store        | "e"
  doubt        | "u"
  part_loaded  | "l"
  print        | "p"
  tonnage      | "3"
  weights      | "4"
  accounts     | "5"
  takings      | "6"
  by_card      | "pk"
  on_account   | "paacme\r"
}

type Step =
  | press(Key)
  | arrive(Truck)
  | tip(Hundreds, is_timber: Bool)
  | trailer(Hundreds)
  | reweigh(Hundreds)
  | close(Key)
  | close_on_stored
  | correct
  | switch
  | store(Truck, Hundreds)
  | wait_50_days

type Steps = List<Step> where it.size <= 40

fn keys_for(step: Step) -> Text {
  match step {
    :press(key) => key.text
    :arrive(truck) => "{escape}1vT{truck}\r9000\r\r"
    :tip(kg, is_timber) => "{escape}1w{if is_timber { "t" } else { "c" }}{kg}00\r"
    :trailer(kg) => "{escape}1t{kg}00\r"
    :reweigh(kg) => "{escape}1k{kg}00\r"
    :close(key) => "{escape}1\r{key.text}\r"
    :close_on_stored => "{escape}1st\r\r"
    :correct => "{escape}2cx\rA slip\r"
    :switch => "{escape}2s\r"
    :store(truck, kg) => "{escape}4wT{truck}\r{kg}00\r"
    :wait_50_days => ""
  }
}

test "whatever is typed, the tickets keep their rules and outlast a restart" (steps: Steps)
    with Fs, Disk, FileInfo, FileControl = FakeDisk.new() {
  set_time_limit(120s)
  var clerk = Operator()
  _ = clerk.press("vT1\r9000\r\rwt4000\r\revT1\r9000\r\r")
  for step in steps {
    before = copy clerk.app.desk.ledger.tickets
    if step is :wait_50_days {
      clerk.app.now = clerk.app.now.plus(50 * 24h) else panic("in range")
    }

    _ = clerk.press(keys_for(step))

    tickets = clerk.app.desk.ledger.tickets
    expect tickets[..before.size] == before
    for closed in tickets[before.size..] {
      if closed.visit.stored is some(stored) and closed.correction is none {
        expect clerk.app.now.date <= stored.good_through
      }
    }
  }

  expect Operator().app.desk == clerk.app.desk
}

// The ways in which a ticket or a correction ends, as typed at a truck that has tipped.
table Ending         | keys: Str {
  closed             | "\r\r"
  closed_and_stored  | "\re"
  closed_from_a_line | "\t\r\r"
  discarded          | "d\x1b[3~"
  corrected          | "2cx\rA slip\r"
  left_uncorrected   | "2cd\x1b[3~"
  switched           | "2s\r1"
}

type Strays = List<Key> where it.size <= 12

test "once a ticket has ended, no key changes another until that's chosen" (
  on_site: Truck,
  leaving: Truck,
  strays: Strays,
) with Fs, Disk, FileInfo, FileControl = FakeDisk.new() {
  set_time_limit(120s)
  var clerk = Operator()
  _ = clerk.press("vT0\r9000\r\rwt4000\r\r\r")
  for truck in 1..=max(on_site, leaving) { _ = clerk.press("vT{truck}\r9000\r\rwt4000\r") }
  _ = clerk.press("vT{leaving}\r{each(Ending.all).keys}")

  before = copy clerk.app.desk
  for key in (strays + Key.all).filter(stray => stray is not :above | :below | :correct) {
    _ = clerk.press(key.text)
    expect clerk.app.desk.drafts == before.drafts and clerk.app.desk.ledger == before.ledger
  }
}

fn screen(desk: HostProcess) -> Text {
  var pane = tui.Pane.new(80, 24, 0)
  _ = pane.push(desk.terminal_output().bytes)
  pane.frame(0).text()
}

fn press(desk: HostProcess, keys: Str, expected: Str) {
  desk.type_text(keys)
  expect becomes_true(2s, () => screen(desk).contains(expected))
}

fn start_desk() -> HostProcess {
  desk = start_command("desk", has_terminal: true)
  press(desk, "", "Open tickets")
  desk
}

fn kill_or_cut_power(desk: HostProcess) {
  if each(true, false) { desk.signal(:kill) } else { power_loss() }
  wait(1s)
}

test "tickets outlast a kill and a power cut" with scenarios {
  scenarios.run(main.main, autostart: false, () => {
    first = start_desk()
    press(first, "vAB1\r9000\r\rwt8000\r\r\rvCD2\r5000\r\rwc4000\r", "$42.50")
    kill_or_cut_power(first)

    press(start_desk(), "\r\r", "CD2 pays $42.50. Printed to tickets/000002.txt.")
    expect scenarios.holds(read_file("desk/tickets/000001.txt"), "$95.00")
  })
}

test "a mended number outlasts a kill and a power cut, with its own way of paying" with scenarios {
  scenarios.run(main.main, autostart: false, () => {
    scenarios.write_file("desk/site.json", json.encode(samples.with_accounts))
    first = start_desk()
    press(
      first,
      "vT1\r10000\rAcme\rwg9000\rpaacme\r\r\rvT1\r12000\r\rn{clear_line}T7\r",
      "is now T7.",
    )
    kill_or_cut_power(first)

    press(start_desk(), "wg9000\r\r\r", "T7 pays $555.00.")
  })
}

test "a switch outlasts a kill and a power cut, and prints as it did" with scenarios {
  scenarios.run(main.main, autostart: false, () => {
    first = start_desk()
    press(first, "vAB123\r18400\rAcme\rwc12000\rwt10750\r\r\r2s\r", "tickets/000002.txt")
    first_copy = read_file("desk/tickets/000002.txt") else panic("it was printed")
    kill_or_cut_power(first)

    second = start_desk()
    press(second, "2p", "AB123: Nothing to collect or refund. Printed to tickets/000002.txt.")
    expect read_file("desk/tickets/000002.txt") == first_copy
    press(second, "s\r", "Paid in cash")
  })
}

test "a reversal outlasts a kill, and the desk won't start on a journal from before it"
    with scenarios {
  scenarios.run(main.main, autostart: false, () => {
    scenarios.write_file("desk/site.json", json.encode(samples.without_acme))
    first = start_desk()
    press(first, "vT1\r10000\r\rwg9000\rpabob\r\r\r5nt1850\r", "$1,665.00 in credit")
    backup = read_file("desk/journal.log") else panic("it has a journal")
    press(first, "rIt was 185\r", "receipts/000002.txt")
    kill_or_cut_power(first)

    second = start_desk()
    press(second, "5", "$185.00")
    second.type_text("q")
    wait(1s)

    scenarios.write_file("desk/journal.log", backup)
    third = start_command("desk", has_terminal: true)
    wait(1s)
    expect third.exit_code() == 1
    expect (third.stderr() + third.terminal_output()).contains("ends before receipt 000002")
  })
}

test "of two desks that start on one folder at once, one is turned away" with scenarios {
  scenarios.run(main.main, autostart: false, () => {
    desks = [start_command("desk", has_terminal: true), start_command("desk", has_terminal: true)]
    wait(1s)
    expect desks.count(desk => desk.exit_code() is none and screen(desk).contains("Open tickets"))
      == 1
    expect desks.count(
      desk => desk.exit_code() == 1 and (desk.stderr() + screen(desk)).contains("another desk")
    ) == 1
  })
}

test "a day ends at the station's own midnight" with scenarios {
  // The scene starts on 2027-03-01 just after 09:00 UTC, which is 22:00 here.
  scenarios.run(main.main, autostart: false, settings: ["TZ=NZDT-13"], () => {
    desk = start_desk()
    press(desk, "vAB1\r9000\r\rwt8000\r\r\r3", "from 1 ticket ")
    scenarios.move_clock(2h)
    press(desk, "", "from 0 tickets")
  })
}
