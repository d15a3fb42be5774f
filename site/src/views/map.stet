// The map that the plan is drawn on.
import page
import extra/zoomable { Zoom, Zoomable }
import ../drawing/projection { height, width, written }
import ../rules/geometry { Point }
import ../state/editor
import ../state/keys
import ../state/playback
import ../state/workshop
import ./air { Air }
import ./scenery { Scenery }
import ./land { Land }
import ./parts { Ghost, Parts, Wakes }
import ./pipes { HalfLaidPipe, Pipes }
import ./sprites { MeshPattern }

// A press is a click until the pointer has gone this many pixels across the screen.
const click_slack = 6.0

var pressed_pixel = Point {}

fn pixel_of(event: PointerEvent) -> Point { Point { x: event.client_x, y: event.client_y } }

// The picture may be drawn at any size, and be zoomed and panned.
fn place_of(event: PointerEvent) -> Point {
  box = page.rect("#works") else panic("the map is drawn")
  (pixel_of(event) - Point { x: box.x, y: box.y }) * (width / box.width)
}

// A press on bare ground goes on to the frame, in case it's the start of a pan.
fn press(event: PointerEvent) {
  if event.button != 0 { return }

  // A second finger makes it a pinch.
  if editor.is_pressing { return editor.let_go() }

  @pressed_pixel = pixel_of(event)
  editor.press_at(place_of(event))
  if editor.is_holding { event.stop_propagation() }
}

fn follow(event: PointerEvent) {
  keys.stop_steering()
  editor.point_at(place_of(event))
  if editor.is_dragging or (pixel_of(event) - @pressed_pixel).length() > click_slack {
    editor.drag_to(place_of(event))
  }
}

// The frame captures a pointer that it might pan with, so moves are heard from outside it.
pub view SiteMap() {
  <div
    class="viewport"
    on.pointermove={follow(event)}
    on.pointerup={editor.release_at(place_of(event))}
    on.pointercancel={editor.let_go()}
    on.pointerleave={editor.leave()}
  >
    <Frame key={workshop.village}/>
  </div>
}

view Frame() {
  var zoom = Zoom.new()

  // The mouse can only point at what's showing, but the keys' pointer has to be followed.
  task follow_keys {
    run while keys.is_steering
    restart on editor.pointer, @zoom.scale

    place = editor.pointer else return
    scale = @zoom.scale
    @zoom = Zoom.new(
      scale: scale,
      x: middle_to_show(place.x / width, @zoom.x, scale),
      y: middle_to_show(place.y / height, @zoom.y, scale),
    )
  }

  <Zoomable label="Zoom" most={4.0} zoom={edit @zoom}>
    <div class="map">
      <Land terrain={workshop.site.terrain}/>
      <Scenery site={workshop.site}/>
      <Air fog={playback.fog} usual_wind={workshop.site.wind} wind={playback.wind}/>
      <Drawing/>
    </div>
  </Zoomable>
}

// Moves the frame's middle as little as keeps the point clear of its edge, and the frame on the
// map. Both are shares of the map's width, or of its height.
fn middle_to_show(point: F64, middle: F64, scale: F64) -> F64 {
  half = 0.5 / scale
  middle.clamp(point - 0.8 * half, point + 0.8 * half).clamp(half, 1.0 - half)
}

// Having a handler for moves makes this keep the pointer while a part is dragged.
view Drawing() {
  live is_placing =
    editor.tool is :net | :tank and editor.pointed_part is none and not editor.is_dragging

  <svg
    id="works"
    class.over-part={editor.pointed_part is not none}
    viewBox="0 0 {width} {height}"
    tabindex="0"
    role="application"
    aria-label="Map"
    on.pointerdown={press(event)}
    on.pointermove={}
    on.keydown={keys.steer(event)}
  >
    <defs><MeshPattern/></defs>
    <Wakes wind={playback.wind}/>
    <Pipes/>
    <Parts/>
    if editor.half_laid is some(half_laid) { <HalfLaidPipe half_laid={half_laid}/> }
    if @is_placing and editor.pointed_spot is some(spot) { <Ghost spot={spot}/> }
    if keys.is_steering and editor.pointer is some(place) {
      <path
        class="crosshair"
        d="M-14 0h9m10 0h9M0 -14v9m0 10v9"
        transform="translate({written(place)})"
      />
    }
  </svg>
}
