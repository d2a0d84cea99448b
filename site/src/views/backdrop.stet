// A place's scenery, on a canvas that's this many pixels wide.
import browser
import ../art/scene { scene_height, scene_width }
import ../art/scenery { draw_scenery }
import ../rules/places { Place }

pub view Backdrop(place: Place, width: Int) {
  <canvas
    key={place}
    class="backdrop"
    width={width}
    height={width * scene_height / scene_width}
    aria-hidden="true"
    on.mount={draw_scenery(element.get_context("2d") else return, place)}
  ></canvas>
}
