// The choice of paper, which is in both Box and Export.
import ../box/carton { Sizing }
import ../box/paper { PaperChoice }
import ../design/sheets { sheets_of }
import ../geometry/plane { in_mm }
import ../studio

pub view PaperField(id: HtmlName) {
  page = studio.design.page(1)
  sheets = sheets_of(studio.design).size

  fn choose(choice: PaperChoice) { studio.change(design => design.paper = choice) }

  <label>
    "Paper"
    <select id={id} aria-label="Paper" value={studio.design.paper} on.change={choose(value)}>
      for choice in PaperChoice.all {
        <option value={choice.name}>{option_text(choice, studio.sizing)}</option>
      }
    </select>
    <small class="sheets">
      "The run needs {sheets.with_noun("sheet", "sheets")} of "
      <span class="page-size">"{in_mm(page.width())} × {in_mm(page.height())} mm"</span>
    </small>
  </label>
}

fn option_text(choice: PaperChoice, sizing: Sizing) -> Text {
  paper = choice.paper else return choice.label
  split = paper.split_for(sizing) else return "{choice.label} (too small)"
  "{choice.label} ({split.count.with_noun("piece", "pieces")})"
}
