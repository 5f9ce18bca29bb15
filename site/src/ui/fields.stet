// Form controls that several panels use.
import ../art/scheme { Tone }
import ../design/entry { Field, Length }
import ../studio
import ./refusals

// Shows what's being typed, or else the value that's in use. It keeps the typed text itself, since
// a browser sends no `change` if that ends as it began, even though an arrow has changed the value.
pub view EntryInput(field: Field, ...input) {
  var typed: Text? = none
  live text: Text = @typed else field.shown(studio.design)

  fn finish() {
    entry = @typed.take() else return
    changed = field.entered(studio.design, entry) else return refusals.report(field)
    refusals.withdraw(field)
    studio.change(design => design = copy changed)
  }

  // A number field has arrows of its own.
  fn step(event: KeyEvent, direction: Int) {
    :length(length) = field else return
    event.prevent_default()
    @typed = length.stepped(studio.sizing, @text, direction)
    finish()
  }

  <input
    value={@text}
    on.input={@typed = value}
    on.change={finish()}
    on.blur={finish()}
    on.keydown={if event.key == "Enter" { finish() }}
    on.keydown.up={step(event, 1)}
    on.keydown.down={step(event, -1)}
    ...
  />
}

pub view LengthField(length: Length) {
  <label class="length">
    <span>"{length.label} " <span class="muted">"mm"</span></span>
    // A number field would drop the keys that it doesn't like, and so make 15 of 1,5.
    <EntryInput
      field={:length(length)}
      inputmode="decimal"
      autocomplete="off"
      aria-label={length.label}
    />
  </label>
}

// A row of buttons, of which one is chosen.
pub view Choices<T: Equal + Owned + Copy>(
  label: Str,
  items: [T],
  chosen: T,
  on.choose: T,
  item: view(T),
) {
  <div class="choices" role="group" aria-label={label}>
    <span class="caption">{label}</span>
    <div class="segmented">
      for i, choice in items key i {
        <button class="small" aria-pressed={choice == chosen} on.click={on.choose(choice)}>
          item(choice)
        </button>
      }
    </div>
  </div>
}

pub view Slider(
  label: Str,
  amount: Int,
  shown: Str,
  least: Int,
  most: Int,
  step: Int = 1,
  on.slide: Int,
) {
  <label class="slider">
    <span class="caption">{label}</span>
    <input
      type="range"
      aria-label={label}
      aria-valuetext={shown}
      min={least}
      max={most}
      step={step}
      value={amount}
      on.input={on.slide(value.clamp(least, most))}
    />
    <span class="amount">{shown}</span>
  </label>
}

pub view TonePicker(label: Str, tone: Tone, on.pick: Tone) {
  <div class="choices" role="group" aria-label={label}>
    <span class="caption">{label}</span>
    <div class="swatches">
      for other in Tone.all {
        <button
          class="swatch"
          aria-label={other.label}
          data-tip={other.label}
          aria-pressed={other == tone}
          style.background-color={studio.scheme.color(other)}
          on.click={on.pick(other)}
        ></button>
      }
    </div>
  </div>
}
