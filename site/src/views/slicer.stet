// What takes the place of the tools once a cheese is cut: the knife, and a key to the slice.
import shading { Rgb }
import ../art/camera { knife_limit, knife_step }
import ../art/colors { css_color }
import ../art/slice { board_tint, tint_under }
import ../bench
import ../rules/kinds { Kind }

pub view Slicer() {
  <section class="slicer" aria-label="The slice">
    <div class="knife">
      <span aria-hidden="true">"Slice at the back"</span>
      <input
        type="range"
        aria-label="Where to slice"
        min={-knife_limit}
        max={knife_limit}
        step={knife_step}
        value={bench.slice_at}
        on.input={bench.slice(value)}
      />
      <span aria-hidden="true">"or at the front"</span>
    </div>
    <ul class="key" aria-label="Key">
      for kind in Kind.all { <Key name={kind.title} color={tint_under(kind)}/> }
      <Key name="On the board" color={board_tint}/>
      <li><i class="salted"></i>"Salted"</li>
      <li><i class="washed"></i>"Washed"</li>
      <li><i class="brushed"></i>"Brushed"</li>
      <li><i class="chalk"></i>"Unripe"</li>
    </ul>
  </section>
}

view Key(name: Str, color: Rgb) {
  <li><i style.background-color="{css_color(color)}"></i>{name}</li>
}
