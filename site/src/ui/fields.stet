// Form controls that several panels use.
import ../art/scheme { Tone }
import ../geometry/plane { in_mm, mm }
import ../studio

// Shows what's being typed, or else the value that's in use. It keeps the typed text itself, since
// a browser sends no `change` if that ends as it began, even though an arrow has changed the value.
// The arrows change a length by `step_by`.
pub view EntryInput(in_use: Str, step_by: Int? = none, on.enter: Text, ...input) {
  var typed: Text? = none

  fn finish() {
    if @typed.take() is some(text) { on.enter(text) }
  }

  fn step(event: KeyEvent, direction: Int) {
    distance = step_by else return
    from = read_length(@typed else in_use) else read_length(in_use) else panic("it's a length")
    event.prevent_default()
    @typed = in_mm(from + direction * distance)
    finish()
  }

  <input
    value={@typed else in_use}
    on.input={@typed = value}
    on.change={finish()}
    on.blur={finish()}
    on.keydown={if event.key == "Enter" { finish() }}
    on.keydown.up={step(event, 1)}
    on.keydown.down={step(event, -1)}
    ...
  />
}

// A length in millimeters. An entry that's out of range is turned down, and the field goes back to
// the length that's in use, so it never shows a size that the box doesn't have.
pub view LengthField(
  label: Str,
  length: Int,
  least: Int,
  most: Int,
  step: Int = mm,
  on.enter: Int,
) {
  var refused_at: Int? = none

  fn enter(typed: Str) {
    entered = read_length(typed)
    is_valid = entered is some(it) and least <= it <= most
    @refused_at = if is_valid { none } else { length }
    if is_valid and entered is some(it) { on.enter(it) }
  }

  <label class="length">
    <span>"{label} " <span class="muted">"mm"</span></span>
    // A number field would drop the keys that it doesn't like, and so make 15 of 1,5.
    <EntryInput
      inputmode="decimal"
      autocomplete="off"
      aria-label={label}
      in_use={in_mm(length)}
      step_by={step}
      on.enter={enter(value)}
    />
  </label>
  if @refused_at == length {
    <Problem>
      "{label} can be {in_mm(least)} to {in_mm(most)} mm, so it's still {in_mm(length)}."
    </Problem>
  }
}

pub view Problem(children: view()) {
  <small class="problem danger" role="alert">children()</small>
}

// Rounds up to a hundredth of a millimeter, since a box that's a hair too large still closes. No
// length reaches a thousand, so a comma can only be a decimal mark.
fn read_length(typed: Str) -> Int? {
  number = (typed.trim().strip_suffix("mm") else typed).trim().replace(",", ".")
  micrometers = try (try number.to_float() * F64(mm)).round().to_int(0, 1_000_000 * mm)
  micrometers.ceil_div(10) * 10
}

expect ["0.35", "0.451", "1e2"].map(read_length) == [some(350), some(460), some(100_000)]
expect ["", "-1", "wide", "1e99", "nan", "mm"].all(typed => read_length(typed) is none)

// A row of buttons, of which one is chosen.
pub view Choices<T: Equal + Owned + Copy>(
  label: Str,
  items: [T],
  chosen: T,
  on.choose: T,
  item: view(T),
) {
  <div class="choices" role="group" aria-label={label}>
    <span class="caption">{label}</span>
    <div class="segmented">
      for i, choice in items key i {
        <button class="small" aria-pressed={choice == chosen} on.click={on.choose(choice)}>
          item(choice)
        </button>
      }
    </div>
  </div>
}

pub view Slider(
  label: Str,
  amount: Int,
  shown: Str,
  least: Int,
  most: Int,
  step: Int = 1,
  on.slide: Int,
) {
  <label class="slider">
    <span class="caption">{label}</span>
    <input
      type="range"
      aria-label={label}
      aria-valuetext={shown}
      min={least}
      max={most}
      step={step}
      value={amount}
      on.input={on.slide(value.clamp(least, most))}
    />
    <span class="amount">{shown}</span>
  </label>
}

pub view TonePicker(label: Str, tone: Tone, on.pick: Tone) {
  <div class="choices" role="group" aria-label={label}>
    <span class="caption">{label}</span>
    <div class="swatches">
      for other in Tone.all {
        <button
          class="swatch"
          aria-label={other.label}
          data-tip={other.label}
          aria-pressed={other == tone}
          style.background-color={studio.scheme.color(other)}
          on.click={on.pick(other)}
        ></button>
      }
    </div>
  </div>
}
