// These tests run the real main on a fake terminal. Time is simulated, so waiting takes no time.
import sockets { FakeSignals }
import system { FakeDisk, FakeEnv, FakeLog, FakeStdin, FakeStdout }
import unix { FakeTerminal }

with Env = FakeEnv { vars: Map(), arguments: ["desk"] },
  Fs, Disk, FileInfo, FileControl = FakeDisk.new(),
  Log = FakeLog.new(),
  Signals = FakeSignals.new(),
  Stdin = FakeStdin { input: [], stays_open: true },
  Stdout, Console = FakeStdout.new(),
  Terminal = FakeTerminal.new()

test "q quits, and the terminal is put back" {
  // If the q were lost, the program would rightly keep running.
  run_as_written()
  Stdin.after(2s, "q")
  expect main() == 0 and Terminal.mode is :normal
  expect Stdout.out.contains("Sample Transfer Station")
}

test "Ctrl-C isn't a success" {
  run_as_written()
  Stdin.after(1s, "\x03")
  expect main() == 130
}

test "the terminal is put back after SIGTERM" {
  run_as_written()  // If the signal were lost, the program would rightly keep running.
  Signals.after(1s, :term)
  _ = main()
  expect Terminal.mode is :normal and Signals.exit_signal == :term
}

test "it says so if there's no terminal" {
  Terminal.attached = false
  expect main() == 1 and Log.lines.any(line => line.contains("can't use the terminal"))
}

test "it says what's wrong with the settings" {
  Fs.files["desk/site.json"] = copy `{"name": ""}`.bytes
  expect main() == 1
    and Log.lines.any(line => line.contains("site.json") and line.contains("not blank"))
}

fn write_folder(log: Str) {
  Fs.files["desk/journal.log"] = copy log.bytes
  _ = site.write_sample("desk")
}

test "it says so if two accounts have one code" {
  write_folder("")
  twins = `"accounts": [{"code": "AC-ME", "name": "A"}, {"code": "acme", "name": "B"}], "materials"`
  Fs.files["desk/site.json"] = Fs.files["desk/site.json"].replace(`"materials"`, twins)
  expect main() == 1
    and Log.lines.any(line => line.contains("accounts") and line.contains("a code twice"))
}

test "it says where the journal is damaged" {
  write_folder("00000000 \{\"at\":1}\n00000000 \{\"at\":2}\n")
  expect main() == 1 and Log.lines.any(line => line.contains("journal.log is damaged at line 1"))
}

test "a line that's set aside is reported, whether or not the screen ever opens" {
  run_as_written()
  write_folder("1234")
  Terminal.attached = each(false, true)
  Stdin.after(1s, "q")
  _ = main()
  expect Log.lines.any(line => line.contains("is set aside in incomplete-"))
}

// Runs the desk, types these keys and quits.
fn run_shift(keys: Str) -> u8 {
  Stdin.after(1s, "{keys}q")
  main()
}

test "a desk that has lost site.json doesn't start until it's put back" {
  run_as_written()
  expect run_shift("vA1\r10000\r\rwg9000\r\r\r") == 0
  settings = Fs.files["desk/site.json"].replace("185.00", "240.00")
  io.remove("desk/site.json")

  before = copy Fs.files
  expect run_shift("") == 1 and Log.lines.any(line => line.contains("site.json is missing"))
  expect Fs.files == before

  Fs.files["desk/site.json"] = settings
  Stdin.after(500ms, "vB2\r10000\r\rwg9000\r\r\r")
  expect run_shift("") == 0
  expect io.read_text("desk/tickets/000002.txt").contains("$240.00")
}

type JournalLeft = whole | first_line | torn_first_line | torn_last_line | damaged | empty | missing

// If it wrote the sample and then refused to start, restoring the journal would bring in its
// prices.
test "the sample is written only in a folder with nothing in its journal, and no printed ticket" {
  run_as_written()
  expect run_shift("vA1\r10000\r\rwg9000\r\r\r") == 0
  io.remove("desk/site.json")
  has_tickets = each(false, true)
  if not has_tickets { io.remove_tree("desk/tickets") }

  log = copy Fs.files["desk/journal.log"]
  left = each(JournalLeft.all)
  Fs.files["desk/journal.log"] = match left {
    :whole => log
    :first_line => log[..=log.find_or_end('\n')]
    :torn_first_line => log[..1]
    :torn_last_line => log[..log.size - 1]
    :damaged => log[1..]
    :empty | :missing => []
  }

  before = copy Fs.files
  if left is :missing { io.remove("desk/journal.log") }

  is_new = left is :empty | :missing and not has_tickets
  expect run_shift("") == if is_new { 0 } else { 1 }
  expect io.exists("desk/site.json") == is_new
  if left is not :empty | :missing {
    expect Fs.files == before and Log.lines.any(line => line.contains("site.json is missing"))
  }
}
