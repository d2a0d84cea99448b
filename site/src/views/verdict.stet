// What a cut cheese turned out to be, and how it got that way.
import browser
import icons { Icon }
import ../art/camera { face_point_of }
import ../art/colors { css_color }
import ../art/easel { paint_png }
import ../art/slice { tint_of }
import ../bench
import ../gaze
import ../rules/cube { SpotIndex }
import ../rules/diary { diary, story_of }
import ../rules/paste { Layer }
import ../rules/places { Place }
import ../rules/tasting { taste }

pub view Verdict() {
  <TastingCard/>
  <CoreSample/>
  <Diary/>
}

view TastingCard() {
  live tasting = taste(bench.cheese)

  <section class="note tasting">
    <h2>{@tasting.style}</h2>
    <p class="facts">
      "Cut after {bench.cheese.age().with_noun("day", "days")}, {@tasting.ripeness}% ripe"
    </p>
    <p class="notes">{@tasting.notes.join(" ")}</p>
    <button class="small" on.click={await save_picture()}>
      <Icon name={icons.download}/>"Save the picture"
    </button>
  </section>
}

fn save_picture() {
  name = "{gaze.chosen.name}.png"
  Files.download(File([await paint_png(bench.sitting, 1400)], name, type: "image/png"))
}

// The layers on the line from the rind to the heart, through the point that the lens is on.
view CoreSample() {
  live rings = bench.cheese.rings_shown()

  <section class="core">
    <h2>"From rind to heart"</h2>
    if (bench.probed, bench.cut) is (some(point), some(cut)) {
      index = face_point_of(point).spot().index()
      layers = @rings.map(ring => ring.layers[index])
      day = cut.strata.day_at(point)
      <div class="bands" aria-hidden="true">
        for i, layer in layers key i { <Band layer={layer} is_current={day == i}/> }
      </div>
      <Strip index={index}/>
      <p class="reading">
        if day is some(shown) {
          <b>"Day {shown}. "</b>
          {story_of(layers[shown], @rings[shown].place, is_day_of_cut: shown == bench.cheese.age())}
        } else {
          "This is chalk that ripening never reached."
        }
      </p>
    } else {
      <p class="reading">"Point at the slice to read its rings."</p>
    }
  </section>
}

view Band(layer: Layer, is_current: Bool) {
  <span
    class.is-current={is_current}
    style.width="{F64(layer.thickness) / 10}%"
    style.background-color="{css_color(tint_of(layer))}"
  >
    if layer.care.was_salted { <i class="salted"></i> }
    if layer.care.was_washed { <i class="washed"></i> }
    if layer.care.was_brushed { <i class="brushed"></i> }
  </span>
}

// Where she spent each day, under that day's band. The day of the cut wasn't spent anywhere.
view Strip(index: SpotIndex) {
  <div class="strip" aria-hidden="true">
    for day, ring in bench.cheese.paste.rings key day {
      <i class="in-{ring.place.name}" style.width="{F64(ring.layers[index].thickness) / 10}%"></i>
    }
  </div>
  <ul class="strip-key" aria-label="Key to the places">
    for place in Place.all { <li><i class="in-{place.name}"></i>{place.title}</li> }
  </ul>
}

view Diary() {
  live days = diary(bench.cheese)

  <section class="diary">
    <h2>"Her diary"</h2>
    if @days.is_empty() { <p>"Nothing had time to leave a mark."</p> }
    <ol>
      for dated in @days { <li><b>"Day {dated.day} "</b>{dated.sentences()}</li> }
    </ol>
  </section>
}
