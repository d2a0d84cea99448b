// The tools, and what's riding on the brush.
import icons { Icon }
import ../hand
import ../keeper
import ../rules/tools { Tool }
import ./swatch { KindName }

pub table verb_for(tool: Tool?) -> Str {
  none         => "Look"
  some(:salt)  => "Salt"
  some(:cloth) => "Wash"
  some(:brush) => "Brush"
}

table hint_for(tool: Tool?) -> Str {
  none         => "Point at the rind to look closely. Drag to spin the board."
  some(:salt)  => "Rub salt over the rind to dry it. Blue mold likes that."
  some(:cloth) => "Wipe on brine to wet the rind. Molds come off, and smears thrive."
  some(:brush) => "Brush one cheese and then another, and its residents ride along."
}

table icon_for(tool: Tool?) -> icons.Drawing {
  none         => icons.search
  some(:salt)  => icons.sparkles
  some(:cloth) => icons.droplets
  some(:brush) => icons.paintbrush
}

const choices: List<Tool?> = [none, :salt, :cloth, :brush]

pub view Toolbar() {
  <section class="toolbar" aria-label="Tools">
    <div class="tools">
      for i, choice in choices key i {
        <button aria-pressed={hand.tool == choice} on.click={hand.pick_up(choice)}>
          <Icon name={icon_for(choice)}/>{verb_for(choice)}
        </button>
      }
    </div>
    <div class="line">
      <p class="hint">{hint_for(hand.tool)}</p>
      if hand.tool is not none {
        <button class="small" on.click={hand.use_all_over()}>
          "{verb_for(hand.tool)} all over"
        </button>
      }
    </div>
    <Bristles/>
  </section>
}

view Bristles() {
  live passengers = keeper.cellar.brush.passengers()

  <div class="line">
    <p class="passengers" role="status">
      if @passengers.is_empty() { "The brush is clean." } else { "On the brush:" }
      for kind in @passengers { <KindName kind={kind}/> }
    </p>
    if not @passengers.is_empty() {
      <button class="small" aria-label="Rinse the brush" on.click={keeper.perform(:rinse_brush)}>
        "Rinse"
      </button>
    }
  </div>
}
