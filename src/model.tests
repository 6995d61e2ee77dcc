// Random shifts, typed at the desk and also kept by a plain model, which is written from the spec
// and the rules in README.md and NOTES.md, and calls none of the desk's code. It checks what the
// proofs can't: that each key acts on the right truck and line, and that the right figures are
// shown and printed.
import system { FakeDisk }
import ./operator { Operator, delete, down, escape, printed, up }
import ./samples { date }
import ./visit { Visit }

with Fs, Disk, FileInfo, FileControl = FakeDisk.new()

// Three of the sample site's materials, with their prices in cents.
table Stuff | key: Str | bay: Int | per_tonne: Int | minimum: Int | surcharge: Int {
  general   | "g"      | 1        | 18_500         | 2500         | 9000
  green     | "o"      | 2        | 8000           | 1200         | 10_500
  timber    | "t"      | 2        | 9500           | 1500         | 9000
}

// A line with no stuff is a trailer that was dropped by itself.
data Line { stuff: Stuff?, after: Int, is_dirty: Bool = false, trailer: Int = 0 }
data Stored { kg: Int, day: Int, is_doubtful: Bool = false }
data Load { truck: Text, arrival: Int, lines: List<Line> = [], stored: Stored? = none }
data Closed { load: Load, day: Int, is_void: Bool = false }

fn Load.before(self, at: Int) -> Int {
  if at == 0 { @arrival } else { @lines[at - 1].after }
}

fn Load.departure(self) -> Int { @before(@lines.size) }

fn Load.kg(self, counts: fn(Line) -> Bool) -> Int {
  var kg = 0
  for at, line in @lines {
    if line.stuff is not none and counts(line) { kg += @before(at) - line.after - line.trailer }
  }

  kg
}

fn Load.trailers(self) -> Int { @arrival - @departure() - @kg(_ => true) }

// What the scale showed as the truck left, if it still had its trailer.
fn Load.weighed_whole(self) -> Int? {
  if @stored is none and @trailers() == 0 { @lines.last()?.after } else { none }
}

fn Load.is_possible(self) -> Bool {
  for at, line in @lines {
    if line.after <= 0 or line.after + line.trailer >= @before(at) { return false }
  }

  @stored is none or @trailers() == 0
}

fn Load.cents(self) -> Int {
  var cents = 0
  for stuff in Stuff.all {
    kg = @kg(line => line.stuff == stuff)
    if kg > 0 {
      cents += max((kg * stuff.per_tonne + 500) / 1000, stuff.minimum)
    }

    cents += (@kg(line => line.stuff == stuff and line.is_dirty) * stuff.surcharge + 500) / 1000
  }

  cents
}

fn Load.price(self) -> Text { dollars(@cents()) }

fn dollars(cents: Int) -> Text {
  if cents < 0 { return "-{dollars(-cents)}" }
  "${(cents / 100).with_commas()}.{(cents % 100).zero_pad(2)}"
}

fn settling(original: Load, load: Load) -> Text {
  more = load.cents() - original.cents()
  if more == 0 { return "Nothing to collect or refund." }
  "{if more > 0 { "Collect" } else { "Refund" }} {dollars(more.abs())} in cash."
}

// With the arrival at 12,000 kg and a stored weight of 9,000, these land on each side of its
// limits.
table Weight | kg: Int {
  tonne      | 1000
  load       | 3000
  small      | 37
  tolerance  | 200
  trailer    | 500
  nothing    | 0
}

// A line is named by how far it is above the last one.
type Above = Int where 0 <= it <= 3

type Entry = tip(Stuff?, Weight) | finish_on_stored(Stuff) | fix(Above, Fix)

type Fix = contaminate | trailer(Weight) | reweigh(Weight) | material(Stuff?) | remove

table Truck | number: Str {
  regular   | "T1"
  other     | "T2"
  similar   | "T11"
}

table Answer  | key: Str {
  agreed      | "\r"
  part_loaded | "l"
  store       | "e"
  doubt       | "u"
}

table Jump | days: Int {
  day_on   | 1
  day_back | -1
  far_back | -90
}

type Step =
  | enter(Truck, Entry)
  | leave(Truck, Entry?, Answer)
  | discard(Truck)
  | weigh_empty(Truck, Weight)
  | doubt(Truck)
  | correct(Above, Entry)
  | wait(is_a_day_short: Bool)
  | set_clock(Jump)
  | restart

type Steps = List<Step> where it.size <= 30

type Shift {
  clerk: Operator,
  day: Int = 0,
  open: Map<Text, Load> = Map(),
  stored: Map<Text, Stored> = Map(),
  // The trucks whose weights had passed their last day when something was saved.
  outlived: Set<Text> = Set(),
  closed: List<Closed> = [],
}

fn day_text(day: Int) -> Text { "{date("2027-01-07").plus_days(day) else panic("in range")}" }

// Returns the screen after these keys, and notes whether they saved anything.
fn Shift.read(edit self, keys: Str) -> Text {
  size = Fs.files["desk/journal.log"].size
  screen = @clerk.press(keys)
  if Fs.files["desk/journal.log"].size > size {
    for truck, weight in @stored {
      if @day >= weight.day + 90 { _ = @outlived.add(truck) }
    }
  }

  screen
}

fn Shift.press(edit self, keys: Str) { _ = @read(keys) }

fn Shift.store(edit self, truck: Str, kg: Int) {
  @stored[truck] = Stored { kg, day: @day }
  _ = @outlived.swap_remove(truck)
}

fn Shift.has_expired(self, truck: Str) -> Bool {
  @day >= @stored[truck].day + 90 or @outlived.has(truck)
}

fn Shift.move_clock(edit self, days: Int) {
  @day += days
  @clerk.app.now = samples.noon(day_text(@day))
}

fn Shift.usable_weight(self, truck: Str) -> Stored? {
  weight = try @stored.get(truck)
  if @has_expired(truck) or weight.is_doubtful or @day < weight.day { none } else { weight }
}

// Selects the truck's ticket, and opens one if it has none.
fn Shift.go_to(edit self, truck: Str) -> Load {
  @press("1v{truck}\r")
  if not @open.has(truck) { @press("12000\r\r") }
  @open.get_or_insert(truck, Load { truck, arrival: 12_000 })
}

// Types an entry for the selected ticket, and returns what that ticket should then be.
fn Shift.enter(edit self, load: Load, entry: Entry) -> Load {
  var next = copy load
  match entry {
    :tip(stuff, fall) => {
      after = load.departure() - fall.kg
      @press("w{stuff?.key else "-"}{after}\r")
      if load.stored is none { next.lines.push(Line { stuff, after }) }
    }
    :finish_on_stored(stuff) => {
      @press("s")
      if @clerk.app.prompt is not none { @press(stuff.key) }
      if load.stored is none and @usable_weight(load.truck) is some(weight) {
        next.lines.push(Line { stuff, after: weight.kg })
        next.stored = weight
      }
    }
    :fix(above, fix) => if above < load.lines.size {
      @press("\t{up.repeat(above)}\t")
      @fix(edit next, load.lines.size - 1 - above, fix)
    }
  }

  @press(escape)
  if next.is_possible() { next } else { load }
}

fn Shift.fix(edit self, edit load: Load, at: Int, fix: Fix) {
  if at == load.lines.size - 1 and fix is :reweigh(_) | :remove { load.stored = none }
  line = copy load.lines[at]
  match fix {
    :contaminate => {
      @press("x")
      load.lines[at].is_dirty = line.stuff is not none and not line.is_dirty
    }
    :trailer(weight) => if line.stuff is not none {
      @press("t{weight.kg}\r")
      load.lines[at].trailer = weight.kg
    }
    :reweigh(rise) => {
      @press("k{line.after + rise.kg}\r")
      load.lines[at].after += rise.kg
    }
    :material(stuff) => {
      @press("m{stuff?.key else "-"}")
      load.lines[at] = if stuff is none {
        Line { stuff, after: line.after }
      } else {
        Line { ..line, stuff }
      }
    }
    :remove => {
      @press(delete)
      _ = load.lines.remove(at)
    }
  }
}

fn Shift.may_close(self, load: Load, answer: Answer) -> Bool {
  if load.lines.is_empty() { return false }
  if load.stored is not none {
    return answer is :agreed and load.stored == @usable_weight(load.truck)
  }

  if answer is :store { return load.trailers() == 0 }

  weight = @stored.get(load.truck) else return answer is :agreed
  excess = load.departure() + load.trailers() - weight.kg
  if excess.abs() <= 200 or (load.departure() - weight.kg).abs() <= 200 { return answer is :agreed }
  answer is :doubt or (answer is :part_loaded and excess > 0)
}

fn Shift.expect_ticket(edit self, screen: Str, load: Load, day: Int, original: Load? = none) {
  @closed.push(Closed { load, day })
  text = printed("tickets", @closed.size.zero_pad(6))
  expect text.contains("Vehicle {load.truck} ") and text.contains("Left {day_text(day)}")
  if original is some(was) {
    expect screen.contains("{load.truck}: {settling(was, load)} Printed")
    expect text.ends_with("TOTAL {load.price()} {"-".repeat(42)} {settling(was, load)}")
  } else {
    expect screen.contains("{load.truck} pays {load.price()}.")
    expect text.ends_with("TOTAL {load.price()}")
  }
}

fn Shift.leave(edit self, load: Load, answer: Answer) {
  screen = @read("\r{answer.key}")
  if not @may_close(load, answer) { return }
  @expect_ticket(screen, load, @day)
  _ = @open.swap_remove(load.truck)
  if answer is :store { @store(load.truck, load.departure()) }
  if answer is :doubt { @stored[load.truck].is_doubtful = true }

  had_trailer_in_it = load.trailers() > 0
    and @stored.get(load.truck) is some(weight)
    and (weight.kg - load.departure()).abs() > 200
  if had_trailer_in_it { @stored[load.truck].is_doubtful = true }
  expect screen.contains("stored empty weight is now doubtful") == had_trailer_in_it
}

fn expect_comparison(dialog: Str, original: Load, load: Load) {
  expect dialog.contains("Original total {original.price()} ")
  expect dialog.contains("New total {load.price()} ")
  expect dialog.contains(settling(original, load))
  (was, now) = (original.trailers(), load.trailers())
  if now < was {
    expect dialog.contains("falls from {was.with_commas()} kg to {now.with_commas()} kg.")
  } else {
    expect not dialog.contains("falls")
  }
}

fn Shift.correct(edit self, number: Int, entry: Entry) {
  original = copy @closed[number - 1]
  screen = @read("2f{number.zero_pad(6)}\rc")
  expect screen.contains("That ticket is void.") == original.is_void
  if original.is_void { return }

  load = @enter(original.load, entry)
  expect_comparison(@read("\r"), original.load, load)
  outcome = @read("A slip\r")
  had_expired = load.stored is some(used) and original.day >= used.day + 90
  if load == original.load or had_expired { return @press("{escape}d{delete}") }
  @closed[number - 1].is_void = true
  @expect_ticket(outcome, load, original.day, original.load)
  if edit @stored.get(load.truck) is some(weight) and weight.day == original.day {
    if original.load.weighed_whole() == weight.kg and load.weighed_whole() != weight.kg {
      weight.is_doubtful = true
    }
  }
}

fn Shift.take_step(edit self, step: Step) {
  match step {
    :enter(truck, entry) => {
      load = @go_to(truck.number)
      next = @enter(load, entry)
      @open[truck.number] = next
    }
    :leave(truck, last, answer) => {
      if last is some(entry) { @take_step(:enter(truck, entry)) }
      load = @go_to(truck.number)
      @leave(load, answer)
    }
    :discard(truck) => {
      _ = @go_to(truck.number)
      @press("d{delete}")
      _ = @open.swap_remove(truck.number)
    }
    :weigh_empty(truck, extra) => {
      @press("4w{truck.number}\r{9000 + extra.kg}\r")
      @store(truck.number, 9000 + extra.kg)
    }
    :doubt(truck) => if @stored.keys().sorted().find(truck.number) is some(row) {
      @press("4{up.repeat(2)}{down.repeat(row)}u")
      @stored[truck.number].is_doubtful = true
    }
    :correct(above, entry) => if above < @closed.size { @correct(@closed.size - above, entry) }
    // Two of these come to a stored weight's last day, or to the day on each side of that.
    :wait(is_a_day_short) => @move_clock(if is_a_day_short { 44 } else { 45 })
    :set_clock(jump) => @move_clock(jump.days)
    :restart => @clerk = Operator(day_text(@day))
  }

  @press(escape)
}

fn is_same(visit: Visit, load: Load) -> Bool {
  lines = visit.load.legs.map(leg => Line {
    stuff: Stuff.all.first_where(stuff => leg.tip?.material.key == stuff.key),
    after: leg.after,
    is_dirty: leg.tip?.is_contaminated else false,
    trailer: leg.tip?.trailer else 0,
  })

  visit.vehicle == load.truck
    and visit.load.arrival == load.arrival
    and lines == load.lines
    and (visit.stored is none) == (load.stored is none)
}

fn Shift.expect_same_desk(self) {
  desk = @clerk.app.desk
  expect desk.drafts.size == @open.size and desk.ledger.tickets.size == @closed.size
  for _, draft in desk.drafts { expect is_same(draft.visit, @open[draft.visit.vehicle]) }
  for at, ticket in desk.ledger.tickets {
    expect is_same(ticket.visit, @closed[at].load)
    expect desk.ledger.is_void(ticket) == @closed[at].is_void
  }

  expect desk.empty_weights.size == @stored.size
  for truck, weight in desk.empty_weights {
    expect weight.kg == @stored[truck].kg and weight.is_doubtful == @stored[truck].is_doubtful
  }
}

fn Shift.expect_standings(edit self) {
  screen = @read("4")
  for truck, weight in @stored {
    standing = if @has_expired(truck) {
      "EXPIRED after {day_text(weight.day + 89)}"
    } else if @usable_weight(truck) is none {
      "DOUBTFUL"
    } else {
      "good through {day_text(weight.day + 89)}"
    }

    expect screen.contains("{truck} {weight.kg.with_commas()} {day_text(weight.day)} {standing}")
  }
}

fn Shift.expect_tonnage(edit self, day: Int) {
  @clerk.app.show_day(date(day_text(day)))
  @press("3p")
  report = printed("tonnage", day_text(day))
  loads =
    @closed.filter(ticket => ticket.day == day and not ticket.is_void).map(ticket => ticket.load)
  for bay in 1..=4 {
    kg = loads.sum(load => load.kg(line => line.stuff?.bay == bay))
    expect report.contains("Bay {bay} {tonnes(kg)}")
  }

  total = tonnes(loads.sum(load => load.kg(_ => true)))
  expect report.contains("from {loads.size.with_noun("ticket", "tickets")} {total}")
}

fn tonnes(kg: Int) -> Text { "{kg / 1000}.{(kg % 1000).zero_pad(3)} t" }

// Each shift starts with a stored weight, a ticket that it closed, and two trucks on site.
const opening: List<Step> = [
  :weigh_empty(:regular, :nothing),
  :leave(:regular, :finish_on_stored(:timber), :agreed),
  :enter(:similar, :tip(:general, :tonne)),
  :enter(:similar, :tip(:timber, :load)),
  :enter(:regular, :tip(:green, :tonne)),
]

fn play(steps: [Step]) {
  var shift = Shift { clerk: Operator() }
  for step in opening + steps {
    shift.take_step(step)
    shift.expect_same_desk()
    shift.expect_standings()
  }

  for day in Set.of(shift.closed.map(ticket => ticket.day) + [shift.day]) {
    shift.expect_tonnage(day)
  }
}

test "the desk agrees with a plain model, whatever the trucks do" (steps: Steps) {
  set_time_limit(120s)
  play(steps)
}

// Random shifts seldom leave a truck just outside the tolerance.
test "it agrees on each answer, for a truck that leaves heavy, right, light or without a trailer" {
  set_time_limit(120s)
  play([
    :weigh_empty(:other, :nothing),
    :enter(:other, :tip(:timber, each(:tonne, :load))),
    :enter(:other, :tip(:green, each(:nothing, :tolerance, :trailer))),
    :leave(:other, :tip(:green, each(:nothing, :small)), each(Answer.all)),
    :leave(:other, :finish_on_stored(:general), :agreed),
  ])
}

test "it agrees on a stored weight's last days, even if the ticket was opened before them" {
  play([
    :wait(each(true, false)),
    :enter(:regular, each(:finish_on_stored(:timber), :tip(:timber, :small))),
    :wait(each(true, false)),
    :leave(:regular, :finish_on_stored(:timber), :agreed),
    :correct(each(0, 1), :fix(0, :contaminate)),
  ])
}

test "it agrees on a stored weight, whatever is corrected on its ticket" (entries: [Entry; 2]) {
  set_time_limit(120s)
  play([
    :leave(:similar, none, :store),
    :correct(0, entries[0]),
    :correct(0, entries[1]),
    :leave(:similar, :finish_on_stored(:general), :agreed),
  ])
}

// What can happen to T1's stored weight, and every kind of change that can be saved around it.
table Event       | step: Step {
  clock_on        | :set_clock(:day_on)
  clock_back      | :set_clock(:day_back)
  clock_far_back  | :set_clock(:far_back)
  restart         | :restart
  weighed         | :weigh_empty(:regular, :nothing)
  weighed_out     | :leave(:regular, :tip(:timber, :load), :store)
  doubted         | :doubt(:regular)
  doubted_leaving | :leave(:regular, :tip(:timber, :load), :doubt)
  put_on_ticket   | :enter(:regular, :finish_on_stored(:general))
  brought_in      | :correct(0, :finish_on_stored(:general))
  kept            | :correct(0, :fix(0, :contaminate))
  other_weighed   | :weigh_empty(:other, :nothing)
  other_tipped    | :enter(:similar, :tip(:green, :small))
  other_closed    | :leave(:similar, none, :agreed)
  other_discarded | :discard(:similar)
}

type Events = List<Event> where it.size <= 4

test "it agrees on a stored weight, whatever is done after its last day and with the clock back" (
  late: Event,
  later: Events,
) {
  set_time_limit(120s)
  day_after: List<Step> = [:wait(false), :wait(false), late.step, :set_clock(:day_back)]
  last_load: List<Step> = [:leave(:regular, :finish_on_stored(:timber), :agreed)]
  play(day_after + later.map(event => event.step) + last_load)
}

// The ticket has one trailer that was entered and one that was weighed by itself.
test "it agrees on what a correction does to the total and the trailers" (
  fixes: [(Above, Fix); 3],
) {
  set_time_limit(120s)
  with_trailers: List<Step> = [
    :enter(:similar, :fix(0, :trailer(:tonne))),
    :leave(:similar, :tip(none, :trailer), :agreed),
  ]
  play(with_trailers + fixes.map(((above, fix)) => Step.correct(0, :fix(above, fix))))
}

// T1 drops a trailer by itself or with a load, and leaves on each side of the tolerance.
test "it agrees on a stored weight, however its truck leaves a trailer" {
  set_time_limit(120s)
  play([
    :weigh_empty(:regular, each(:nothing, :tolerance, :tonne)),
    :enter(:regular, :tip(each(none, :green), :tonne)),
    :enter(:regular, :fix(0, :trailer(:trailer))),
    :enter(:regular, :tip(:timber, each(:trailer, :tonne))),
    :leave(:regular, :tip(none, each(:nothing, :small)), each(Answer.all)),
    :leave(:regular, :finish_on_stored(:general), :agreed),
  ])
}
