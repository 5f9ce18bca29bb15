// What to look at before printing.
import icons { Icon }
import ../design/checks
import ../editor
import ../studio

pub live warnings = checks.warnings(studio.design)

pub view Warnings() {
  <section class="checks" aria-label="Before you print">
    <h2>"Before you print"</h2>
    if @warnings.is_empty() {
      <p class="success">
        <Icon name={icons.circle_check}/>"Nothing overlaps, and nothing is too small or too faint."
      </p>
    }
    for i, warning in @warnings key i {
      <button
        class="plain"
        on.click={if warning.block_id is some(id) { editor.show(id) } else { editor.open(:box) }}
      >
        <span class="warning"><Icon name={icons.triangle_alert}/></span>{warning.message}
      </button>
    }
  </section>
}
