// What the downloaded files are called.
import ../box/carton { Carton }
import ../design/design { Design }

pub fn design_file(design: Design) -> Text { "{stem(design)}.box.json" }

// The PDF or the zip of the whole run.
pub fn run_file(design: Design, extension: Str) -> Text {
  "{stem(design)}-{design.run.serial(0)}-to-{design.run.last_serial()}.{extension}"
}

// One of a piece's files in the zip. `subject` is a marking or a serial.
pub fn piece_file(carton: Carton, subject: Str, piece: Int) -> Text {
  if carton.split == :one { "{subject}.svg" } else { "{subject}-piece-{piece}.svg" }
}

// Files are called after the first name on the box.
fn stem(design: Design) -> Text {
  name = design.blocks.all.first_where(block => block.content is :name(_))?.words() else ""
  var plain = ""
  for c in name.first_bytes(40).lower_ascii().bytes {
    plain.push(if c is 'a'..='z' | '0'..='9' { c } else { ' ' })
  }

  if plain.is_blank() { "box" } else { plain.words().list().join("-") }
}
