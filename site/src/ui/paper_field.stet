// The choice of paper, which is in both Box and Export.
import ../files/paper { PaperChoice }
import ../geometry/plane { in_mm }
import ../studio

pub view PaperField(id: HtmlName) {
  page = studio.design.page(1)

  fn choose(choice: PaperChoice) { studio.change(design => design.paper = choice) }

  <label>
    "Paper"
    <select id={id} value={studio.design.paper} on.change={choose(value)}>
      for choice in PaperChoice.all {
        <option value={choice.name}>{option_text(choice)}</option>
      }
    </select>
    <small class="page-size">"{in_mm(page.width())} × {in_mm(page.height())} mm"</small>
  </label>
}

fn option_text(choice: PaperChoice) -> Text {
  paper = choice.paper
    else return if choice == :automatic { "Automatic" } else { "Just large enough" }
  paper.label
}
