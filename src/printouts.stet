// What has been printed, which is kept as text files on shelves in the desk's folder.
import io
import ./serial { Serial }

pub type Shelf = tickets | tonnage | receipts | statements | takings

pub fn save(folder: Path, shelf: Shelf, name: Str, text: Str) {
  io.make_folders("{folder}/{shelf.name}")
  io.save("{folder}/{shelf.name}/{name}.txt", text)
}

// The highest number that's printed on this shelf, or none if it has none.
pub fn last_number(folder: Path, shelf: Shelf) -> Serial? {
  names = io.list_names("{folder}/{shelf.name}") catch e {
    if e.reason is :missing | :not_folder { return none }
    fail e
  }

  names.filter_map(name => number_of(name)).max()
}

fn number_of(file_name: Str) -> Serial? {
  stem = try file_name.strip_suffix(".txt")
  number = try Serial.of(try stem.parse_digits(10))
  if serial.label(number) == stem { number } else { none }
}

expect number_of("000012.txt") == 12 and number_of("1000000.txt") == 1_000_000
expect number_of("000012-void.txt") is none and number_of("2027.txt") is none
