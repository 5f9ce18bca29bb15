// The color scheme, and the stripes.
import colors
import icons { Icon }
import ../art/position { whole }
import ../art/scheme { Preset, Tone, hex }
import ../art/stripes { Course, Stripe, most_lines, narrowest, widest }
import ../geometry/plane { in_mm, mm }
import ../studio { change }
import ./fields { Slider, TonePicker }

pub view ColorsPanel() {
  fn recolor(tone: Tone, text: Str) {
    color = colors.parse(text) else return
    change(it => it.scheme.set(tone, color), part_of: "color {tone.name}")
  }

  <h2>"Colors"</h2>
  <div class="fields three" role="group" aria-label="Schemes">
    for preset in Preset.all { <PresetButton preset={preset}/> }
  </div>
  <div class="fields">
    for tone in Tone.all {
      <label class="tone">
        <input type="color" value={hex(studio.scheme.color(tone))} on.input={recolor(tone, value)}/>
        {tone.label}
      </label>
    }
  </div>
  <div class="heading">
    <h2>"Stripes"</h2>
    <button class="small" on.click={add_stripe()}>
      <Icon name={icons.plus}/>"Add a stripe"
    </button>
  </div>
  if studio.design.stripes.is_empty() {
    <p class="hint">"A stripe goes right round the box, and lines up at every fold."</p>
  }
  for index, stripe in studio.design.stripes key index {
    <StripeSettings index={index} stripe={stripe}/>
  }
}

// Each new stripe starts beside the one before it, so that it can be seen.
fn add_stripe() {
  count = studio.design.stripes.size
  tone: Tone = if count % 2 == 0 { :accent } else { :second }
  stripe = Stripe { course: :ribbon, position: 500 + count % 10 * 1000, width: 4 * mm, tone }
  change(it => it.stripes.push(stripe))
  Window.scroll_into_view("stripe-{count}")
}

view PresetButton(preset: Preset) {
  scheme = preset.scheme()

  <button
    class="choice"
    aria-pressed={scheme == studio.scheme}
    on.click={change(it => it.scheme = preset.scheme())}
  >
    <span class="sample" style.background-color={scheme.ground}>
      for tone in [Tone.ink, :accent, :second] {
        <i style.background-color={scheme.color(tone)}></i>
      }
    </span>
    {preset.label}
  </button>
}

view StripeSettings(index: Int, stripe: Stripe) {
  fn adjust(aspect: Str, make_change: fn(edit Stripe)) {
    change(design => make_change(edit design.stripes[index]), part_of: "{aspect} of stripe {index}")
  }

  <div id="stripe-{index}" class="stripe" role="group" aria-label="Stripe {index + 1}">
    <div class="course">
      <select
        aria-label="Course"
        value={stripe.course}
        on.change={adjust("course", it => it.course = value)}
      >
        for course in Course.all { <option value={course.name}>{course.label}</option> }
      </select>
      <button
        class="ghost icon small"
        aria-label="Remove stripe {index + 1}"
        data-tip="Remove"
        on.click={change(it => _ = it.stripes.remove(index))}
      >
        <Icon name={icons.trash}/>
      </button>
    </div>
    <TonePicker label="Color" tone={stripe.tone} on.pick={adjust("color", it => it.tone = value)}/>
    <Slider
      label="Place"
      amount={stripe.position}
      shown="{stripe.position / 100}%"
      least={0}
      most={whole}
      step={50}
      on.slide={adjust("place", it => it.position = value)}
    />
    <Slider
      label="Width"
      amount={stripe.width}
      shown="{in_mm(stripe.width)} mm"
      least={narrowest}
      most={widest}
      step={500}
      on.slide={adjust("width", it => it.width = value)}
    />
    <Slider
      label="Slant"
      amount={stripe.slant}
      shown="{stripe.degrees()}°"
      least={-100}
      most={100}
      step={5}
      on.slide={adjust("slant", it => it.slant = value)}
    />
    <Slider
      label="Lines"
      amount={stripe.lines}
      shown="{stripe.lines}"
      least={1}
      most={most_lines}
      on.slide={adjust("lines", it => it.lines = value)}
    />
  </div>
}
