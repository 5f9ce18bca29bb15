// The kinds of block that can be put on the box.
import icons { Icon }
import page
import extra/gestures
import ../art/block { Content }
import ../dragging
import ../editor
import ../model/scene { stage_point }
import ./logo_chip { LogoChip }

pub view Palette() {
  <div class="palette" role="group" aria-label="Add a block">
    <Chip content={:name("Your product")}/>
    <Chip content={:features("What it does\nWhy it's better\nWhat's in the box")}/>
    <Chip content={:note("Engineering prototype. Not for resale.")}/>
    <Chip content={:serial}/>
    <Chip content={:symbol(:this_way_up)}/>
    <LogoChip class="chip file"/>
  </div>
}

// A chip can be dragged onto the model, or pressed to add its block to the face that's showing.
view Chip(content: Content) {
  var pointers = gestures.Pointers.new()
  var was_dragged = false
  var pointer = (0.0, 0.0)

  fn press(event: PointerEvent) {
    if event.button == 0 { @pointers.press(event) }
    @was_dragged = false
  }

  fn move(event: PointerEvent) {
    if @pointers.move(event) is none { return }
    if not @was_dragged { dragging.bring(content) }
    (@was_dragged, @pointer) = (true, (event.client_x, event.client_y))
    stage = page.rect("#viewport") else return
    (x, y) = (event.client_x - stage.x, event.client_y - stage.y)
    if dragging.is_active and 0.0 <= x <= stage.width and 0.0 <= y <= stage.height {
      (across, down) = stage_point(x, y, stage.width, stage.height)
      dragging.move_to(across, down)
    } else {
      dragging.move_away()
    }
  }

  // A mouse sends a click at the end of a drag too. A key's click has a count of zero.
  fn click(event: PointerEvent) {
    if not @was_dragged or event.click_count == 0 { editor.add_to_facing_side(content) }
  }

  <button
    class="chip"
    aria-label="Add {content.kind()}"
    on.pointerdown={press(event)}
    on.pointermove={move(event)}
    on.pointerup={
      @pointers.lift(event)
      dragging.drop()
    }
    on.pointercancel={
      @pointers.cancel(event)
      dragging.cancel()
    }
    on.click={click(event)}
  >
    <KindIcon content={content}/>
    {content.kind()}
  </button>
  if dragging.fresh == content and dragging.target is none {
    <div class="carried" style.left="{@pointer.0}px" style.top="{@pointer.1}px">
      "Drop it on a face"
    </div>
  }
}

pub view KindIcon(content: Content) {
  match content {
    :name(_) => <Icon name={icons.case_sensitive}/>
    :features(_) => <Icon name={icons.list}/>
    :note(_) => <Icon name={icons.text_align_start}/>
    :serial => <Icon name={icons.barcode}/>
    :symbol(_) => <Icon name={icons.umbrella}/>
    :logo(_) => <Icon name={icons.image}/>
  }
}
