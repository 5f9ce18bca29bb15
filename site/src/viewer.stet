// Where the model is seen from, and how far it's folded.
import extra/gestures { Motion }
import ./box/panels { Face }
import ./geometry/plane { Side }
import ./model/folding { eased }
import ./model/scene { Camera, Scene, angles_for }
import ./studio

const degrees_a_pixel = 0.45
const degrees_a_second = 14.0

pub var camera = Camera {}
pub var is_turning = not prefers_stillness()
pub live scene = Scene(studio.carton, @camera)
pub live facing = @scene.facing()

fn prefers_stillness() -> Bool { Window.matches_media("(prefers-reduced-motion: reduce)") }

task turntable {
  run while @is_turning

  var last_frame = await Window.next_frame()
  loop {
    now = await Window.next_frame()

    // A hidden tab gets no frames, so the gap is limited.
    @camera.yaw += degrees_a_second * min(now - last_frame, 50.0) / 1000.0
    last_frame = now
  }
}

pub fn toggle_turning() {
  glide_to.stop()
  @is_turning = not @is_turning
}

// The model holds still for as long as someone is working on it.
pub fn hold_still() {
  glide_to.stop()
  @is_turning = false
}

pub fn follow(motion: Motion) {
  hold_still()
  @camera.yaw -= motion.dx * degrees_a_pixel
  @camera.pitch = (@camera.pitch + motion.dy * degrees_a_pixel).clamp(-89.0, 89.0)
  @camera.zoom = (@camera.zoom * motion.scale).clamp(0.6, 3.0)
}

pub fn step(toward: Side) {
  pixels = if toward is :left | :top { -20.0 } else { 20.0 }
  (dx, dy) = if toward.is_sideways() { (pixels, 0.0) } else { (0.0, pixels) }
  follow(Motion { x: 0.0, y: 0.0, dx, dy })
}

pub fn set_folded(folded: F64) {
  fold_to.stop()
  @camera.folded = folded
}

pub action fold_to(goal: F64) {
  restart if running

  start = @camera.folded
  await animate(
    2600.0 * (goal - start).abs(),
    progress => @camera.folded = mix(start, goal, progress),
  )
}

// The box is closed too, since a face is only where it belongs then.
pub fn look_at(face: Face) {
  if @camera.folded < 1.0 or fold_to.running { fold_to(1.0) }
  (yaw, pitch) = angles_for(face)
  glide_to(yaw, pitch)
}

// The box opens toward the eye, which then sees its printed side.
pub fn unfold() {
  fold_to(0.0)
  (yaw, pitch) = angles_for(:front)
  glide_to(yaw, pitch)
}

// Turns the model the short way round.
action glide_to(yaw: F64, pitch: F64) {
  restart if running

  @is_turning = false
  start = @camera
  nearest_yaw = start.yaw + (yaw - start.yaw + 180.0).floor_mod(360.0) - 180.0
  await animate(450.0, progress => {
    @camera.yaw = mix(start.yaw, nearest_yaw, eased(progress))
    @camera.pitch = mix(start.pitch, pitch, eased(progress))
    @camera.zoom = mix(start.zoom, 1.0, eased(progress))
  })
}

fn mix(from: F64, to: F64, progress: F64) -> F64 { from * (1.0 - progress) + to * progress }

// Calls `show` at each frame, with a progress that ends at exactly 1.
fn animate(milliseconds: F64, show: fn(F64)) {
  if not prefers_stillness() {
    start = await Window.next_frame()
    loop {
      elapsed = (await Window.next_frame()) - start
      if elapsed >= milliseconds { break }
      show(elapsed / milliseconds)
    }
  }

  show(1.0)
}
