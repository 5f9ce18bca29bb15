// The list of blocks, or the settings of the one that's selected.
import icons { Icon }
import ../art/block { Block, Words, largest_size, most_letters, smallest_size }
import ../art/drawing { full_scale, scaled }
import ../art/font { Font }
import ../art/placing { print_block }
import ../art/symbols { Symbol }
import ../art/typesetting { Align }
import ../box/panels { Face }
import ../editor { change }
import ../geometry/plane { Side, in_mm, mm }
import ../geometry/shape { svg_path }
import ../studio
import ./fields { Choices, Slider, TonePicker }
import ./palette { KindIcon }

pub view BlocksPanel() {
  if editor.selected is some(block) {
    <Inspector key={block.id} block={block}/>
  } else {
    <BlockList/>
  }
}

view BlockList() {
  <h2>"On the box"</h2>
  <div class="blocks">
    for block in studio.design.blocks.all {
      <button class="ghost" on.click={editor.show(block.id)}>
        <KindIcon content={block.content}/>
        <span class="title">{block.title()}</span>
        <small class="muted">
          {block.position_on(studio.sizing.style)?.face.label else "Not printed"}
        </small>
      </button>
    }
  </div>
  <p class="hint">
    "Drag a block from above the model onto any face, or click one to add it to the face that's toward you."
  </p>
}

view Inspector(block: Block) {
  var first_size = block.size
  live scale =
    print_block(studio.carton, studio.scheme, block, studio.serial)?.scale else full_scale

  <div class="heading">
    <button
      class="ghost icon small"
      aria-label="All blocks"
      data-tip="All blocks"
      on.click={editor.deselect()}
    >
      <Icon name={icons.arrow_left}/>
    </button>
    <h2>{block.content.kind()}</h2>
    <button
      class="ghost icon small"
      aria-label="Duplicate"
      data-tip="Duplicate"
      on.click={editor.duplicate()}
    >
      <Icon name={icons.copy_plus}/>
    </button>
    <button
      class="ghost icon small"
      aria-label="Delete"
      data-tip="Delete"
      disabled={not editor.can_remove}
      on.click={editor.remove()}
    >
      <Icon name={icons.trash}/>
    </button>
  </div>
  if block.words() is some(words) { <TextSettings block={block} words={words}/> }
  if block.content is :symbol(chosen) {
    <Choices
      label="Shows"
      items={Symbol.all}
      chosen={chosen}
      on.choose={change(it => it.content = :symbol(value))}
    >
      view item(symbol) {
        <svg class="symbol" viewBox="0 0 1 1" role="img" aria-label={symbol.label}>
          <path d={svg_path(symbol.shape(mm))}/>
        </svg>
      }
    </Choices>
  }
  if block.is_serial() {
    <p class="hint">
      "Each box gets its own number and barcode here. A box always keeps at least one label."
    </p>
  } else {
    <TonePicker label="Color" tone={block.tone} on.pick={change(it => it.tone = value)}/>
  }
  <Slider
    label="Size"
    amount={block.size}
    shown="{in_mm(block.size)} mm"
    least={smallest_size}
    most={max(slider_top(block), @first_size)}
    step={100}
    on.slide={change(it => it.size = value, aspect: "size")}
  />
  if @scale < full_scale {
    <p class="hint shrunk">
      "That's too large for its face, so it prints at {in_mm(scaled(block.size, @scale) / 100 * 100)} mm."
    </p>
  }
  <Placement block={block}/>
}

// The slider stops where the box makes a larger size pointless, so that it stays easy to set.
fn slider_top(block: Block) -> Int {
  side = max(studio.sizing.width, studio.sizing.height)
  useful = if block.content is :features(_) | :note(_) | :serial { side / 8 } else { side }
  (useful / mm * mm).clamp(6 * mm, largest_size)
}

view TextSettings(block: Block, words: Str) {
  var refused_count: Int? = none

  // A `maxlength` would cut a paste short without a word. Text that's too long already, from a file
  // that was edited by hand, can still be shortened.
  fn write(typed: Str) {
    if typed.char_count() <= max(most_letters, words.char_count())
        and Words.of(typed) is some(valid) {
      @refused_count = none
      change(it => it.set_words(valid), aspect: "words")
    } else {
      @refused_count = typed.char_count()
    }
  }

  <label>
    if block.content is :features(_) { "Features, one to a line" } else { "Text" }
    <textarea rows="2" value={words} on.input={write(value)}></textarea>
  </label>
  if @refused_count is some(count) {
    <small class="problem danger" role="alert">
      "A block holds {most_letters} characters, and that would make {count}. Share it between two."
    </small>
  }
  <Choices
    label="Font"
    items={Font.all}
    chosen={block.font}
    on.choose={change(it => it.font = value)}
  >
    view item(font) { <span class="font-{font.name}">{font.label}</span> }
  </Choices>
  if block.content is not :features(_) {
    <Choices
      label="Lines"
      items={Align.all}
      chosen={block.align}
      on.choose={change(it => it.align = value)}
    >
      view item(align) { {align.label} }
    </Choices>
  }
}

table way_up(side: Side) -> Str {
  :top    => "Upright"
  :right  => "Reading down"
  :bottom => "Upside down"
  :left   => "Reading up"
}

view Placement(block: Block) {
  style = studio.sizing.style
  face = block.position_on(style)?.face else block.position.face

  <Choices
    label="Way up"
    items={Side.all}
    chosen={block.position.up}
    on.choose={change(it => it.position.up = value)}
  >
    view item(side) {
      <span
        class="way-up"
        aria-hidden="true"
        data-tip={way_up(side)}
        style.rotate="{Int(side) * 90}deg"
      >
        "Ab"
      </span>
      <span class="sr-only">{way_up(side)}</span>
    }
  </Choices>
  <label>
    "Face"
    <select value={face} on.change={editor.move_to(value)}>
      for other in Face.all {
        <option value={other.name} disabled={not style.has(other.panel())}>{other.label}</option>
      }
    </select>
  </label>
}
