// A button for each place, which takes the chosen cheese there.
import icons { Icon }
import ../bench
import ../rules/places { Place }

pub table icon_for(place: Place) -> icons.Drawing {
  :open_shelf  => icons.rows_3
  :drying_room => icons.wind
  :damp_box    => icons.cloud_drizzle
}

pub view Mover() {
  <div class="mover" role="group" aria-label="Move the cheese">
    for place in Place.all {
      <button
        class="small"
        aria-pressed={bench.cheese.place == place}
        on.click={bench.move_to(place)}
      >
        <Icon name={icon_for(place)}/>{place.title}
      </button>
    }
  </div>
}
