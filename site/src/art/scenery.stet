// Chooses each place's scene.
import browser
import ../rules/places { Place }
import ./damp_box { draw_damp_box }
import ./drying_room { draw_drying_room }
import ./easel { Pen }
import ./scene { scene_width }
import ./vault { draw_vault }

// It fills a canvas of any size that has the scene's shape.
pub fn draw_scenery(pen: Pen, place: Place) {
  zoom = F64(pen.canvas.width) / F64(scene_width)
  pen.scale(zoom, zoom)
  match place {
    :open_shelf => draw_vault(pen)
    :drying_room => draw_drying_room(pen)
    :damp_box => draw_damp_box(pen)
  }
}
