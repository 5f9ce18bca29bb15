// Puts someone's own logo on the box, from a picture file.
import browser
import icons { Icon }
import uploads
import widgets/toasts
import ../art/tracing { picture_size }
import ../editor

pub view LogoChip(...button) {
  <uploads.FileButton
    accept="image/png,image/jpeg,image/webp"
    multiple={false}
    aria-label="Add Logo"
    on.files={for file in value { add_logo(file) }}
    ...
  >
    <Icon name={icons.image_plus}/>"Logo"
  </uploads.FileButton>
}

action add_logo(file: File) {
  queue if running

  picture = await window.create_image_bitmap(file) catch _ { return refuse("couldn't be read") }
  (width, height, pixels) = read_pixels(picture) else return refuse("couldn't be read")
  logo = tracing.trace(width, height, pixels) catch problem {
    return refuse(
      if problem == :blank { "seems to be blank" } else { "has too much detail to trace" }
    )
  }

  editor.add_to_facing_side(:logo(logo))
}

fn refuse(reason: Str) {
  toasts.show("That picture {reason}. Try a PNG or a JPEG of a plain logo.", kind: :error)
}

// The picture's size and its pixels, scaled to the size that's traced.
fn read_pixels(picture: ImageBitmap) -> (Int, Int, List<u8>)? {
  longest = max(picture.width, picture.height)
  width = max(1, picture.width * picture_size / longest)
  height = max(1, picture.height * picture_size / longest)
  pen = try OffscreenCanvas(width, height).get_context("2d")
  pen.image_smoothing_quality = :high
  pen.draw_image(picture, 0, 0, width, height)
  (width, height, pen.get_image_data(0, 0, width, height).data.list())
}
