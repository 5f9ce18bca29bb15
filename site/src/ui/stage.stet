// The model, with the controls that turn and fold it.
import icons { Icon }
import extra/gestures
import ../studio
import ../viewer
import ./model { Model }
import ./palette { Palette }

pub view Stage() {
  var pointers = gestures.Pointers.new()

  fn press(event: PointerEvent) {
    if event.button != 0 { return }
    viewer.hold_still()
    @pointers.press(event)
  }

  fn zoom(event: PointerEvent) {
    event.prevent_default()
    viewer.follow(gestures.wheel(event, always_zooms: true))
  }

  <section class="stage" aria-label="Model">
    <Palette/>
    <div
      id="viewport"
      role="img"
      aria-label="The box, with its {viewer.facing.name} toward you"
      on.pointerdown={press(event)}
      on.pointermove={if @pointers.move(event) is some(motion) { viewer.follow(motion) }}
      on.pointerup={@pointers.lift(event)}
      on.pointercancel={@pointers.cancel(event)}
      on.wheel={zoom(event)}
    >
      <div class="shadow" style.opacity={viewer.camera.folded}></div>
      <Model/>
    </div>
    <ViewControls/>
  </section>
}

view ViewControls() {
  live percent = (viewer.camera.folded * 100.0).round().to_int_clamped(0, 100)

  <div class="controls">
    <div class="segmented" role="group" aria-label="Look at">
      for face in studio.carton.style.faces() {
        <button class="small" aria-pressed={viewer.facing == face} on.click={viewer.look_at(face)}>
          {face.label}
        </button>
      }
    </div>
    <div class="folding">
      <button
        class="small icon"
        aria-label="Keep turning"
        data-tip="Keep turning"
        aria-pressed={viewer.is_turning}
        on.click={viewer.toggle_turning()}
      >
        <Icon name={icons.rotate_3d}/>
      </button>
      <button class="small fold" on.click={viewer.fold_to(if @percent > 50 { 0.0 } else { 1.0 })}>
        if @percent > 50 { "Unfold" } else { "Fold up" }
      </button>
      <input
        type="range"
        aria-label="How far it's folded"
        min="0"
        max="100"
        value={@percent}
        on.input={viewer.set_folded(F64(value) / 100.0)}
      />
    </div>
  </div>
}
