// The desk's file, journal.log. It has a line for every change ever made: a checksum, a space and
// the change as JSON. The desk is rebuilt at each start by making those changes again.
import crc
import io
import json { Json }
import zone { LocalTime }
import ./desk { Change, Desk }
import ./printouts
import ./serial { Serial }

data Entry { at: LocalTime, change: Change }

Entry is Json { is_saved = true }

pub data Damaged { line: Int, reason: Text }

pub type Journal {
  path: Path,
  // Where the last change that was accepted ends.
  end: Size,
  bookmark: io.Bookmark?,
  // A write failed, and may have left bytes after `end`.
  has_leftovers: Bool = false,
}

pub data Opened {
  journal: Journal,
  desk: Desk,
  // The file that was given the journal's last line, if a crash had left that incomplete.
  set_aside: Text?,
}

const checksum_digits = 8

fn checksum(body: [u8]) -> Text { Int(crc.crc32(0, body)).hex(checksum_digits) }

fn line_for(entry: Entry) -> Text {
  body = json.encode(entry)
  "{checksum(body)} {body}\n"
}

fn body_of(line: [u8]) -> [u8]? {
  (stated, some(body)) = line.cut(' ') else return none
  if stated == checksum(body).bytes { body } else { none }
}

// Whether an entry starts at this position or later. JSON escapes the quotes in a name, so nothing
// that's typed can look like one.
fn has_entry_from(line: [u8], start: Size) -> Bool {
  line.slice(start + checksum_digits, line.size) is some(rest) and rest.contains(` {"at":`)
}

// Makes the file's changes to the desk, and returns where the last whole one ends.
fn replay(path: Path, edit desk: Desk, last_ticket: Serial?, last_receipt: Serial?) -> Size {
  // No ticket or receipt that a customer holds is forgotten, so its number isn't given to another.
  claim if succeeds and last_ticket is some(printed) { printed <= desk.ledger.tickets.size }
  claim if succeeds and last_receipt is some(printed) { printed <= desk.receipts.all.size }

  var input = io.reader(path), end: Size = 0, number = 1
  while input.read_until('\n') is some(line) {
    has_newline = input.position() > end + line.size
    body = (if has_newline { body_of(line) } else { none }) else {
      // A damaged line break joins two entries, which would pass for one incomplete line.
      if has_entry_from(line, 1) {
        fail Damaged { line: number, reason: "it runs into the next" }
      }

      break
    }

    entry = json.decode_saved<Entry>(body) catch e { fail Damaged { line: number, reason: "{e}" } }
    if desk.refusal(entry.change) is some(reason) {
      fail Damaged { line: number, reason: reason.message() }
    }

    desk.apply(entry.change, entry.at.date)
    end += line.size + 1
    number += 1
  }

  // A crash can only spoil the last write. Anything else is damage, and to carry on past it would
  // lose tickets.
  while input.read_until('\n') is some(line) {
    if has_entry_from(line, 0) {
      fail Damaged { line: number, reason: "its checksum is wrong" }
    }
  }

  check_has_printed("ticket", desk.ledger.next_number(), last_ticket, number)
  check_has_printed("receipt", desk.receipts.next_number(), last_receipt, number)
  end
}

// Nothing is printed until its change is synced, so no crash can explain a number that's lost.
fn check_has_printed(noun: Str, next: Serial, last_printed: Serial?, line: Int) {
  if last_printed is some(printed) and printed >= next {
    (first, last) = (serial.label(next), serial.label(printed))
    fail Damaged { line, reason: "it ends before {noun} {first}, but {noun}s/ goes up to {last}" }
  }
}

// Whether the folder's journal is missing, or has no bytes. Unlike `open`, this writes nothing.
pub fn is_empty(folder: Path) -> Bool {
  found = io.stat("{folder}/journal.log") else return true
  found.size == 0
}

// The caller has to hold the folder's lock, from now until its last change.
pub fn open(folder: Path) -> Opened {
  path: Path = "{folder}/journal.log"
  var log = io.open_appender(path), desk = Desk(), set_aside: Text? = none
  end = replay(
    path,
    edit desk,
    printouts.last_number(folder, :tickets),
    printouts.last_number(folder, :receipts),
  )
  if log.size > end {
    torn = log.file.read_exact(end, log.size - end) else fail log.file.error(:changed)
    name = "incomplete-{checksum(torn)}.log"
    io.save("{folder}/{name}", torn)
    log.cut_to(end)
    set_aside = name
  }

  // A run that was killed may have written a change without syncing it.
  log.sync()
  Opened { journal: Journal { path, end, bookmark: log.into_bookmark() }, desk, set_aside }
}

fn Journal.append(edit self, change: Change, at: LocalTime) {
  // What's written is this change's line, and the sync comes after it.
  claim before io.Appender.add(_, written) { written == line_for(Entry { at, change }).bytes }
  claim if succeeds { io.Appender.add returned _ }
  claim if succeeds {
    after io.Appender.add(_, _) returned _ { io.Appender.sync returned _ }
  }

  // No change that was accepted is cut off.
  claim before io.Appender.cut_to(_, size) { size == old @end and io.Appender.add never called }

  var log = io.open_appender(@path, @bookmark.take(), wait: 2s)
  if @has_leftovers and log.size > @end { log.cut_to(@end) }
  if log.size != @end { fail io.error(@path, :changed) }

  @has_leftovers = true
  log.add(line_for(Entry { at, change }))
  log.sync()
  (@end, @has_leftovers) = (log.size, false)
  @bookmark = log.into_bookmark()
}

// Checks the change, saves it, and only then makes it.
pub fn Journal.commit(edit self, edit desk: Desk, change: Change, at: LocalTime) {
  claim before Desk.apply(_, made, today) {
    Journal.append(change: made, at: at) returned _ and today == at.date
  }

  claim if fails { identical(desk, old desk) }

  // A change that's refused isn't written, since it would keep the desk from starting again.
  claim before Journal.append(_, saved, _) {
    saved == change and (old desk).refusal(change) is none
  }

  // Any other change is made, unless the disk fails.
  claim if succeeds { Desk.apply(change: change) returned _ }
  claim if fails {
    (old desk).refusal(change) is not none or Journal.append failed _
  }

  if desk.refusal(change) is some(reason) { fail reason }
  @append(change, at)
  desk.apply(change, at.date)
}
