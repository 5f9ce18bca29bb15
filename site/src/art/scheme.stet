// A box is printed in four colors. Blocks and stripes name one of them, so a new scheme recolors
// everything at once.
import colors { Color, rgb }
import json { Json }
import palette

pub table Tone | label: Str {
  ground       | "Background"
  ink          | "Ink"
  accent       | "Accent"
  second       | "Second accent"
}

pub Tone is Json

pub data Scheme { ground: Color, ink: Color, accent: Color, second: Color }
pub Scheme is Json

pub const white = rgb(255, 255, 255)
pub const black = rgb(0, 0, 0)

// As #rrggbb, which a color field needs, and which every SVG reader knows.
pub fn hex(color: Color) -> Text { "#{Int(color.rgba >> 8).hex(6)}" }

// Ink is opaque, whatever a design file says.
pub fn Scheme.color(self, tone: Tone) -> Color {
  chosen = match tone {
    :ground => @ground
    :ink => @ink
    :accent => @accent
    :second => @second
  }

  chosen.with_alpha(255)
}

pub fn Scheme.set(edit self, tone: Tone, color: Color) {
  match tone {
    :ground => @ground = color
    :ink => @ink = color
    :accent => @accent = color
    :second => @second = color
  }
}

pub table Preset | label: Str  | ground: Str | ink: Str  | accent: Str | second: Str {
  harbor         | "Harbor"    | "#16324f"   | "#fdf6e9" | "#ff7847"   | "#ffc857"
  paper          | "Paper"     | "#ffffff"   | "#1a1a1a" | "#d92b3a"   | "#c9ced6"
  sunflower      | "Sunflower" | "#ffd23f"   | "#1d1d1b" | "#b3261e"   | "#ffffff"
  forest         | "Forest"    | "#1f4a3c"   | "#f4f1de" | "#a7d489"   | "#e9a15b"
  blush          | "Blush"     | "#fbe3dc"   | "#46233a" | "#c2344d"   | "#f5a97f"
  graphite       | "Graphite"  | "#1c1d21"   | "#f5f5f5" | "#3ddbc0"   | "#7c6cf2"
}

pub fn Preset.scheme(self) -> Scheme {
  Scheme {
    ground: parsed(@ground),
    ink: parsed(@ink),
    accent: parsed(@accent),
    second: parsed(@second),
  }
}

fn parsed(text: Str) -> Color {
  colors.parse(text) else panic("a preset has a misspelled color")
}

test "every preset's ink and accent can be read on its background" (preset: Preset) {
  scheme = preset.scheme()
  expect palette.contrast(scheme.ink, scheme.ground) >= 7.0
  expect palette.contrast(scheme.accent, scheme.ground) >= 3.0
}
