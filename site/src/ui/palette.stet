// The kinds of block that can be put on the box.
import icons { Icon }
import ../art/block { Content }
import ../editor

pub view Palette() {
  <div class="palette" role="group" aria-label="Add a block">
    <Chip content={:name("Your product")}/>
    <Chip content={:features("What it does\nWhy it's better\nWhat's in the box")}/>
    <Chip content={:note("Engineering prototype. Not for resale.")}/>
    <Chip content={:serial}/>
  </div>
}

view Chip(content: Content) {
  <button
    class="chip"
    aria-label="Add {content.kind()}"
    on.click={editor.add_to_facing_side(content)}
  >
    <KindIcon content={content}/>
    {content.kind()}
  </button>
}

pub view KindIcon(content: Content) {
  match content {
    :name(_) => <Icon name={icons.case_sensitive}/>
    :features(_) => <Icon name={icons.list}/>
    :note(_) => <Icon name={icons.text_align_start}/>
    :serial => <Icon name={icons.barcode}/>
  }
}
