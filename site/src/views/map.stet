// The map that the plan is drawn on.
import ../drawing/projection { height, width, written }
import ../rules/geometry { Point }
import ../state/editor
import ../state/keys
import ../state/playback
import ../state/workshop
import ./air { Air }
import ./scenery { Scenery }
import ./land { Land }
import ./parts { Ghost, Parts, Wakes }
import ./pipes { LoosePipe, Pipes }
import ./sprites { MeshPattern }

// An event counts the screen's pixels, and the picture may be drawn at any size.
fn place_of(event: PointerEvent) -> Point {
  Point { x: event.x, y: event.y } * (width / event.width)
}

pub view SiteMap() {
  live is_placing =
    editor.tool is :net | :tank and editor.pointed_part is none and not editor.is_dragging

  <div class="map">
    <Land terrain={workshop.site.terrain}/>
    <Scenery site={workshop.site}/>
    <Air fog={playback.fog} usual_wind={workshop.site.wind} wind={playback.wind}/>
    <svg
      id="works"
      class.over-part={editor.pointed_part is not none}
      viewBox="0 0 {width} {height}"
      tabindex="0"
      role="application"
      aria-label="Map"
      on.pointerdown={if event.button == 0 { editor.press_at(place_of(event)) }}
      on.pointermove={
        keys.stop_steering()
        editor.move_to(place_of(event))
      }
      on.keydown={keys.steer(event)}
      on.pointerup={editor.release_at(place_of(event))}
      on.pointercancel={editor.cancel()}
      on.pointerleave={editor.leave()}
    >
      <defs><MeshPattern/></defs>
      <Wakes wind={playback.wind}/>
      <Pipes/>
      <Parts/>
      if editor.run is some(run) { <LoosePipe run={run}/> }
      if @is_placing and editor.pointed_spot is some(spot) { <Ghost spot={spot}/> }
      if keys.is_steering and editor.pointer is some(place) {
        <path class="crosshair" d="M-14 0h9m10 0h9M0 -14v9m0 10v9" transform="translate({written(place)})"/>
      }
    </svg>
  </div>
}
