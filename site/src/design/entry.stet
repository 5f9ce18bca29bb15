// The parts of a design that are typed in, what each of them takes, and how that's explained.
import ../art/serials { BoxCount, FirstNumber, Prefix, highest_first, largest_run, longest_prefix }
import ../box/carton {
  Sizing, largest_allowance, longest_side, shortest_side, thickest_card, thinnest_card,
}
import ../geometry/plane { in_mm, mm }
import ./design { Design }

// An arrow key changes one by its `step`.
pub table Length | label: Str       | least: Int    | most: Int         | step: Int {
  width          | "Width"          | shortest_side | longest_side      | mm
  height         | "Height"         | shortest_side | longest_side      | mm
  depth          | "Depth"          | shortest_side | longest_side      | mm
  thickness      | "Card thickness" | thinnest_card | thickest_card     | 50
  allowance      | "Allowance"      | 0             | largest_allowance | 250
}

table Length.in_use(self, sizing: Sizing) -> Int {
  :width     | _ => sizing.width
  :height    | _ => sizing.height
  :depth     | _ => sizing.depth
  :thickness | _ => sizing.thickness
  :allowance | _ => sizing.allowance
}

// What an arrow key makes of the text in a length's field. `direction` is 1 or -1.
pub fn Length.stepped(self, sizing: Sizing, text: Str, direction: Int) -> Text {
  in_mm((read_length(text) else @in_use(sizing)) + direction * @step)
}

pub type Field = length(Length) | boxes | prefix | first_number

pub table Field.shown(self, design: Design) -> Text {
  :length(length) | _ => in_mm(length.in_use(design.sizing))
  :boxes          | _ => "{design.run.count}"
  :prefix         | _ => design.run.prefix
  :first_number   | _ => "{design.run.first}"
}

// The design with this entry, or none if the entry is turned down.
pub fn Field.entered(self, take design: Design, typed: Str) -> Design? {
  match self {
    :length(length) => {
      size = try read_length(typed)
      if size < length.least or size > length.most { return none }
      match length {
        :width => design.sizing.width = size
        :height => design.sizing.height = size
        :depth => design.sizing.depth = size
        :thickness => design.sizing.thickness = size
        :allowance => design.sizing.allowance = size
      }
    }
    :boxes => design.run.count = try BoxCount.of(try typed.to_int())
    :prefix => design.run.prefix = try Prefix.of(typed.trim().upper_ascii())
    :first_number => design.run.first = try FirstNumber.of(try typed.to_int())
  }

  design
}

pub fn Field.refusal(self, design: Design) -> Text {
  rule: Text = match self {
    :length(it) => return "{it.label} can be {in_mm(it.least)} to {in_mm(it.most)} mm, so it's still {@shown(design)}."
    :boxes => "A run has 1 to {largest_run} boxes."
    :prefix => "A prefix has up to {longest_prefix} letters from A to Z, digits and dashes, and can't start with a dash."
    :first_number => "The first number is a whole number from 0 to {highest_first.with_commas()}."
  }

  "{rule} The run hasn't changed."
}

// Rounds up to a hundredth of a millimeter, since a box that's a hair too large still closes. No
// length reaches a thousand, so a comma can only be a decimal mark.
fn read_length(typed: Str) -> Int? {
  number = (typed.trim().strip_suffix("mm") else typed).trim().replace(",", ".")
  micrometers = try (try number.to_float() * F64(mm)).round().to_int(0, 1_000_000 * mm)
  micrometers.ceil_div(10) * 10
}

expect ["0.35", "0.451", "1e2"].map(read_length) == [some(350), some(460), some(100_000)]
expect ["", "-1", "wide", "1e99", "nan", "mm"].all(typed => read_length(typed) is none)
