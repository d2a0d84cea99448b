// The keyboard: its shortcuts, and the keys that move over the cheese.
import shading { Vec2, vec2 }
import widgets/shortcuts { Command }
import ./art/probe { nudged }
import ./bench
import ./gaze
import ./hand
import ./keeper
import ./rules/cube { Heading }
import ./rules/places { Place }
import ./rules/pose { Turn }
import ./rules/recipes { Recipe }
import ./rules/tools { Tool }

pub type Shortcut =
  | choose(Recipe)
  | pick_up(Tool?)
  | use_all_over
  | rinse
  | turn(Turn)
  | switch_turning
  | move(Place)
  | wait

pub const commands: List<Command<Shortcut>> = [
  Command { id: :choose(:blanche), label: "Blanche", keys: "1" },
  Command { id: :choose(:marigold), label: "Marigold", keys: "2" },
  Command { id: :choose(:indigo), label: "Indigo", keys: "3" },
  Command { id: :choose(:foundling), label: "Foundling", keys: "4" },
  Command { id: :pick_up(none), label: "Look", keys: "l" },
  Command { id: :pick_up(:salt), label: "Salt", keys: "s" },
  Command { id: :pick_up(:cloth), label: "Wash", keys: "w" },
  Command { id: :pick_up(:brush), label: "Brush", keys: "b" },
  Command { id: :use_all_over, label: "Use the tool all over", keys: "a" },
  Command { id: :rinse, label: "Rinse the brush", keys: "r" },
  Command { id: :turn(:spin_left), label: "Spin left", keys: "q" },
  Command { id: :turn(:spin_right), label: "Spin right", keys: "e" },
  Command { id: :turn(:tip), label: "Tip", keys: "t" },
  Command { id: :turn(:flip), label: "Flip", keys: "f" },
  Command { id: :switch_turning, label: "Keep her turned", keys: "k" },
  Command { id: :move(:open_shelf), label: "To the open shelf", keys: "o" },
  Command { id: :move(:drying_room), label: "To the drying room", keys: "y" },
  Command { id: :move(:damp_box), label: "To the damp box", keys: "x" },
  Command { id: :wait, label: "Wait a day", keys: "d" },
]

var listener = shortcuts.Listener()

pub fn hear(event: KeyEvent) {
  // A key that's held down would otherwise bury a cheese in salt, or queue up weeks.
  if event.repeat { return }
  shortcut = @listener.press(event, commands) else return
  match shortcut {
    :choose(recipe) => bench.choose(recipe)
    :pick_up(tool) => hand.pick_up(tool)
    :use_all_over => hand.use_all_over()
    :rinse => keeper.perform(:rinse_brush)
    :turn(turn) => bench.turn_cheese(turn)
    :switch_turning => bench.keep_turned(not bench.is_kept_turned)
    :move(place) => bench.move_to(place)
    :wait => bench.pass_days(1)
  }
}

// The arrow keys move the lens, and Enter or Space uses the tool there, once for each press.
pub fn hear_on_cheese(event: KeyEvent) {
  match event.key {
    "ArrowUp" => nudge(:north, vec2(0, -1))
    "ArrowDown" => nudge(:south, vec2(0, 1))
    "ArrowLeft" => nudge(:west, vec2(-1, 0))
    "ArrowRight" => nudge(:east, vec2(1, 0))
    "Enter" | " " => if not event.repeat {
      hand.dab_unsaved()
      keeper.save()
    }
    else => return
  }

  event.prevent_default()
}

fn nudge(heading: Heading, on_screen: Vec2) {
  cut = bench.cut else return gaze.point_at_rind(gaze.spot.step(heading))
  gaze.point_at_slice(nudged(bench.camera, cut, gaze.probe, on_screen))
}
