// The model, with the controls that turn and fold it.
import icons { Icon }
import extra/gestures
import ../dragging
import ../editor
import ../geometry/plane { Side, mm }
import ../model/scene { stage_point }
import ../studio
import ../viewer
import ./model { Model }
import ./palette { Palette }

pub view Stage() {
  var pointers = gestures.Pointers.new()

  fn press(event: PointerEvent) {
    if event.button != 0 { return }
    viewer.hold_still()
    @pointers.press(event)

    // A second finger means a pinch.
    dragging.cancel()
    (x, y) = stage_point(event.x, event.y, event.width, event.height)
    if @pointers.count() == 1 { dragging.grab(x, y) }
  }

  fn move(event: PointerEvent) {
    motion = @pointers.move(event) else return
    (x, y) = stage_point(event.x, event.y, event.width, event.height)
    if dragging.is_active { dragging.move_to(x, y) } else { viewer.follow(motion) }
  }

  fn lift(event: PointerEvent) {
    was_tap = @pointers.lift(event)
    if dragging.is_active { dragging.drop() } else if was_tap { editor.deselect() }
  }

  fn abandon(event: PointerEvent) {
    @pointers.cancel(event)
    dragging.cancel()
  }

  // The arrows move the selected block, or else turn the model.
  fn steer(event: KeyEvent) {
    toward = arrow(event.key) else return
    event.prevent_default()
    if editor.selected is none { return viewer.step(toward) }
    editor.nudge(toward, if event.shift { 5 * mm } else { mm / 2 })
  }

  fn zoom(event: PointerEvent) {
    event.prevent_default()
    viewer.follow(gestures.wheel(event, always_zooms: true))
  }

  <section class="stage" aria-label="Model">
    <Palette/>
    <div
      id="viewport"
      role="application"
      tabindex="0"
      class.carrying={dragging.is_active}
      aria-label="The box, with its {viewer.facing.name} toward you"
      on.pointerdown={press(event)}
      on.pointermove={move(event)}
      on.pointerup={lift(event)}
      on.pointercancel={abandon(event)}
      on.keydown={steer(event)}
      on.wheel={zoom(event)}
    >
      <div class="shadow" style.opacity={viewer.camera.folded}></div>
      <Model/>
    </div>
    <p class="hint">"Drag the box to turn it. Drag a block to move it, even round a corner."</p>
    <ViewControls/>
  </section>
}

table arrow(key: Str) -> Side? {
  "ArrowUp"    => :top
  "ArrowRight" => :right
  "ArrowDown"  => :bottom
  "ArrowLeft"  => :left
  else         => none
}

view ViewControls() {
  live percent = (viewer.camera.folded * 100.0).round().to_int_clamped(0, 100)

  <div class="controls">
    <div class="segmented" role="group" aria-label="Look at">
      for face in studio.sizing.style.faces() {
        <button class="small" aria-pressed={viewer.facing == face} on.click={viewer.look_at(face)}>
          {face.label}
        </button>
      }
    </div>
    <div class="folding">
      <button
        class="small icon"
        aria-label="Keep turning"
        data-tip="Keep turning"
        aria-pressed={viewer.is_turning}
        on.click={viewer.toggle_turning()}
      >
        <Icon name={icons.rotate_3d}/>
      </button>
      <button
        class="small fold"
        on.click={if @percent > 50 { viewer.unfold() } else { viewer.fold_to(1.0) }}
      >
        if @percent > 50 { "Unfold" } else { "Fold up" }
      </button>
      <input
        type="range"
        aria-label="How far it's folded"
        min="0"
        max="100"
        value={@percent}
        on.input={viewer.set_folded(F64(value) / 100.0)}
      />
    </div>
  </div>
}
