// A run of boxes, and the serial number of each.
import json { Json }

pub const longest_prefix = 10
pub const highest_first = 99_999_999
pub const largest_run = 250

// These are the characters that any barcode scanner, file system and spreadsheet takes as they are.
pub type Prefix = Text where is_prefix(it)
pub type FirstNumber = Int where 0 <= it <= highest_first
pub type BoxCount = Int where 1 <= it <= largest_run

fn is_prefix(text: Str) -> Bool {
  text.size <= longest_prefix
    and not text.starts_with("-")
    and text.bytes.all(c => c is 'A'..='Z' | '0'..='9' | '-')
}

pub data Run { prefix: Prefix, first: FirstNumber, count: BoxCount }
pub Run is Json

// `box` counts from zero.
pub fn Run.serial(self, box: Int) -> Text {
  require 0 <= box < @count

  // So a barcode can spell it, and it's safe in a PDF and as a file's name.
  claim every c in result.bytes { c is 'A'..='Z' | '0'..='9' | '-' }

  "{@prefix}{(@first + box).zero_pad(4)}"
}

pub fn Run.last_serial(self) -> Text { @serial(@count - 1) }

// There's a serial for every box, and no two are the same text.
pub fn Run.serials(self) -> List<Text> {
  claim result.size == @count
  claim every box in 0..@count { result[box] == @serial(box) }
  claim every later in 0..result.size {
    every earlier in 0..later { result[earlier] != result[later] }
  }

  List.filled_by(@count, box => @serial(box))
}

// A label's size and place depend only on its serial's length, so these stand for every box. The
// longest alone wouldn't, since a shorter label may be shrunk less, or fit beside a notch.
pub fn Run.one_of_each_length(self) -> List<Text> {
  claim every serial in @serials() { result.any(other => other.size == serial.size) }
  claim every serial in result { @serials().has(serial) }

  var found = List<Text>()
  for serial in @serials() {
    if not found.any(other => other.size == serial.size) { found.push(serial) }
  }

  found
}

// Two serials are the same if they print the same, so it's their text that's compared.
pub fn serials_of(runs: [Run]) -> Set<Text> {
  claim every serial: Text {
    result.has(serial) == runs.any(run => run.serials().has(serial))
  }

  Set.of(runs.flat_map(run => run.serials()))
}

// The serials that exporting this run would print a second time, in the run's order.
pub fn Run.repeats(self, exported: Set<Text>) -> List<Text> {
  claim every box in 0..@count { result.has(@serial(box)) == exported.has(@serial(box)) }
  claim result.size == @serials().count(serial => exported.has(serial))

  @serials().filter(serial => exported.has(serial))
}

spec fn Run.prints_as(self, number: Int, serial: Str) -> Bool {
  number >= 0 and serial.bytes == @prefix.bytes + zero_padded(number, 4)
}

// The number that prints as `serial` with this run's prefix, whichever prefix it was made with.
fn Run.number_of(self, serial: Str) -> Int? {
  claim every number: Int { (result == number) == @prints_as(number, serial) }

  digits = try serial.strip_prefix(@prefix)
  number = try digits.parse_digits(10)
  if number.zero_pad(4) == digits { number } else { none }
}

// Whether a number's serial is either listed or was exported.
spec fn Run.has_used(self, exported: Set<Text>, number: Int) -> Bool {
  @first <= number < @first + @count or any serial in exported { @prints_as(number, serial) }
}

fn Run.highest_used(self, exported: Set<Text>) -> Int {
  claim @has_used(exported, result)
  claim every number: Int {
    if @has_used(exported, number) { number <= result }
  }

  var highest = @first + @count - 1
  for serial in exported {
    if @number_of(serial) is some(number) { highest = max(highest, number) }
  }

  highest
}

// The run that carries on past this one and past every export, if the numbers go that high.
pub fn Run.next(self, exported: Set<Text>) -> Run? {
  spec start = @highest_used(exported) + 1
  claim (result is none) == (start > highest_first)
  claim if result is some(next) {
    next.prefix == @prefix and next.first == start and next.count == @count
  }

  Run { ..self, first: try FirstNumber.of(try @highest_used(exported).checked_add(1)) }
}

pub proof fn next_run_repeats_nothing(
  run: Run,
  exported: Set<Text>,
  next: Run,
  box: Int,
  next_box: Int,
) {
  require run.next(exported) == next and 0 <= box < run.count and 0 <= next_box < next.count
  claim run.serial(box) != next.serial(next_box)
  claim not exported.has(next.serial(next_box))
}

test "serials count up, and grow a digit when they have to" {
  run = Run { prefix: "A-", first: 9998, count: 3 }
  expect run.serials() == ["A-9998", "A-9999", "A-10000"]
  expect run.next(Set())?.serial(0) == "A-10001"
  expect Run { prefix: "", first: 0, count: 1 }.serials() == ["0000"]
  expect Run { ..run, first: highest_first }.next(Set()) is none
}
