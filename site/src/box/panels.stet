// The panels that a box is made of, and which is hinged to which.
import json { Json }
import ../geometry/plane { Side }
import ../geometry/solid { Direction }

pub table Style | label: Str {
  tuck          | "Tuck box"
  sleeve        | "Sleeve"
}

pub Style is Json

// The outside of the folded box. `up` is where the top of upright text points. The top face reads
// from the front, and so does the bottom face once the box is tipped onto its back.
pub table Face | label: Str | outward: Direction | up: Direction {
  front        | "Front"    | :front             | :up
  right        | "Right"    | :right             | :up
  back         | "Back"     | :back              | :up
  left         | "Left"     | :left              | :up
  top          | "Top"      | :up                | :back
  bottom       | "Bottom"   | :down              | :front
}

pub Face is Json

pub table Panel     | label: Str {
  front             | "Front"
  right             | "Right"
  back              | "Back"
  left              | "Left"
  top               | "Top"
  bottom            | "Bottom"
  glue_tab          | "Glue tab"
  top_tuck          | "Tuck flap"
  bottom_tuck       | "Tuck flap"
  top_left_dust     | "Dust flap"
  top_right_dust    | "Dust flap"
  bottom_left_dust  | "Dust flap"
  bottom_right_dust | "Dust flap"
}

pub table Face.panel(self) -> Panel {
  :front  => :front
  :right  => :right
  :back   => :back
  :left   => :left
  :top    => :top
  :bottom => :bottom
}

// A flap is no face: it's glued or hidden once the box is closed.
pub fn Panel.face(self) -> Face? { Face.all.first_where(face => face.panel() == self) }

// A sleeve is open at its left and right.
pub fn Style.has(self, panel: Panel) -> Bool {
  self == :tuck or panel is :front | :back | :top | :bottom | :glue_tab
}

pub fn Style.panels(self) -> List<Panel> { Panel.all.filter(panel => @has(panel)) }

pub fn Style.faces(self) -> List<Face> { Face.all.filter(face => @has(face.panel())) }

// `side` is the side of the parent that the panel hangs from, on the flat sheet.
pub data Hinge { parent: Panel, side: Side }

fn hung(parent: Panel, side: Side) -> Hinge? { Hinge { parent, side } }

// Everything hangs from the front in the end. The tuck box's lids open opposite ways, which the
// trade calls a reverse tuck end.
pub table Style.hinge(self, panel: Panel) -> Hinge? {
  :tuck   | :left              => hung(:front, :left)
  :tuck   | :right             => hung(:front, :right)
  :tuck   | :back              => hung(:right, :right)
  :tuck   | :glue_tab          => hung(:back, :right)
  :tuck   | :top               => hung(:back, :top)
  :tuck   | :top_tuck          => hung(:top, :top)
  :tuck   | :bottom            => hung(:front, :bottom)
  :tuck   | :bottom_tuck       => hung(:bottom, :bottom)
  :tuck   | :top_left_dust     => hung(:left, :top)
  :tuck   | :bottom_left_dust  => hung(:left, :bottom)
  :tuck   | :top_right_dust    => hung(:right, :top)
  :tuck   | :bottom_right_dust => hung(:right, :bottom)
  :sleeve | :top               => hung(:front, :left)
  :sleeve | :back              => hung(:top, :left)
  :sleeve | :bottom            => hung(:front, :right)
  :sleeve | :glue_tab          => hung(:bottom, :right)
  _       | _                  => none
}
