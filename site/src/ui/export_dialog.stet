// Downloads the run, as a PDF or as SVG files.
import icons { Icon }
import widgets/dialog
import ../box/carton { Carton }
import ../box/panels { Panel }
import ../exports
import ../files/names { run_file }
import ../files/pdf
import ../files/svg
import ../files/zip
import ../geometry/plane { in_mm }
import ../studio
import ./paper_field { PaperField }
import ./warnings

pub view ExportDialog(on.close) {
  var marks_each_box = true
  var saved_as: Text? = none
  var own_downloads = List<Text>()
  live run = studio.design.run
  live repeats = @run.repeats(exports.serials_apart_from(@own_downloads))

  fn download(extension: Str, content_type: Str, bytes: [u8]) {
    name = run_file(studio.design, extension)
    @own_downloads.push(exports.record(@run))
    Files.download(Files.from_bytes(name, content_type, bytes))
    @saved_as = name
  }

  fn download_pdf() {
    download("pdf", "application/pdf", pdf.run_pdf(studio.design, @marks_each_box))
  }

  fn download_svgs() {
    files = svg.run_files(studio.design, @marks_each_box)
    download("zip", "application/zip", zip.pack(files))
  }

  fn start_next_run() {
    exports.start_next_run()
    @saved_as = none
    Window.focus("paper")
  }

  <dialog.Dialog aria-label="Export" on.close={on.close()}>
    <div class="stack">
      <hgroup>
        <h2>"Export {@run.count.with_noun("box", "boxes")}"</h2>
        <p class="range">
          if @run.count == 1 {
            {@run.serial(0)}
          } else {
            "{@run.serial(0)} to {@run.last_serial()}"
          }
        </p>
      </hgroup>
      if not @repeats.is_empty() {
        <Repeats serials={@repeats} on.start_next={start_next_run()}/>
      }
      if not exports.is_complete {
        <p class="alert warning">
          "This browser's record of exports can't all be read, so some of these serials may have been exported before."
        </p>
      }
      if not warnings.warnings.is_empty() {
        <div class="alert warning">
          <ul>
            for i, warning in warnings.warnings key i { <li>{warning.message}</li> }
          </ul>
        </div>
      }
      <PaperField id="paper"/>
      <label>
        <input type="checkbox" checked={edit @marks_each_box}/>
        "Put the cut, crease and glue lines on every box"
        <small>
          "That suits cutting by hand, though the crease lines will show on the folds. For a print shop or a cutting machine, turn it off, and they come separately."
        </small>
      </label>
      <Instructions/>
      <p role="status" class="success">
        if @saved_as is some(name) { "Downloaded {name}" }
      </p>
      if exports.has_failed {
        <p class="alert danger" role="alert">
          "This browser couldn't record your latest download. Note its serials, since a reload will forget them."
        </p>
      }
      <footer class="row">
        <button class="ghost" on.click={on.close()}>"Close"</button>
        <button class="end" on.click={download_svgs()}>
          <Icon name={icons.folder_archive}/>"SVG files"
        </button>
        <button class="primary" on.click={download_pdf()}>
          <Icon name={icons.download}/>"PDF"
        </button>
      </footer>
    </div>
  </dialog.Dialog>
}

// It takes the focus, so that it's in sight and a stray Enter doesn't take its offer.
view Repeats(serials: [Text], on.start_next) {
  (first, last) = (serials.first() else return, serials.last() else return)

  <div class="repeats alert warning" role="alert" tabindex="-1" autofocus>
    <p>
      if serials.size == 1 {
        "1 of these serials was exported before: " <span>"{first}."</span>
      } else {
        "{serials.size} of these serials were exported before, "
        <span>"from {first} to {last}."</span>
      }
    </p>
    if exports.next_run is some(next) {
      <button on.click={on.start_next()}>"Start the next run at {next.serial(0)}"</button>
    }
  </div>
}

view Instructions() {
  carton = studio.carton

  <ol class="steps">
    <li>
      "Print at actual size, on {in_mm(carton.sizing.thickness)} mm card. {measuring(carton)}"
    </li>
    <li>
      "Score the blue lines, and then cut the red one."
      if carton.split != :one {
        " The caption gets cut off, so copy it onto the back of each piece, at the top."
      }
    </li>
    match (carton.split, carton.sizing.style) {
      (:one, :tuck) => <li>
        "Fold away from the print, glue the green tab inside the left wall, and tuck in the ends."
      </li>
      (:one, :sleeve) => <li>
        "Fold away from the print, and glue the green tab inside the back."
      </li>
      else => {
        <li>
          "Fold away from the print, and glue the green tabs. Left and right are as printed, with every piece the same way up."
          <ul>
            for tab in carton.pieces().flat_map(piece => carton.tabs_on(piece)) {
              <li>{gluing(carton, tab)}</li>
            }
          </ul>
        </li>
        if carton.sizing.style == :tuck { <li>"Tuck in the ends."</li> }
      }
    }
  </ol>
}

// How to tell that the printer hasn't scaled the page.
fn measuring(carton: Carton) -> Text {
  widths = carton.pieces().map(piece => "{in_mm(carton.bounds_of(piece).width())} mm")
  if widths is [whole] { return "The cut line should be {whole} from end to end." }
  each_piece = carton.pieces().map(piece => "{widths[piece - 1]} on piece {piece}")
  "From left to right, the cut line should be {each_piece.join(", ")}."
}

fn gluing(carton: Carton, tab: Panel) -> Text {
  side = carton.hinge(tab)?.side else panic("a tab has a crease")
  wall = tab.wall_over() else panic("a tab has a wall")
  "Piece {carton.piece_of(tab)}'s {side.name} tab goes inside the {wall.name} wall (piece {carton.piece_of(wall)})."
}
