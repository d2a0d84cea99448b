// The field guide: how the cellar works, who lives in it, its places, the switch and the keys.
import icons { Icon }
import widgets/dialog
import widgets/shortcuts
import ../commands { commands }
import ../rules/figures { guide_limits }
import ../rules/kinds { Climate, Kind }
import ../rules/patch { Patch }
import ../rules/places { Place }
import ./backdrop { Backdrop }
import ./lens { Microscope }
import ./swatch { KindName }

table about(kind: Kind) -> Str {
  :yeast  => "It settles from the air and eats the acid, which makes room for everyone else."
  :white  => "The bloom of a Camembert. It ripens the paste fast, and a wash wipes it away."
  :orange => "A sticky film of bacteria, as on an Époisses. It lives for the next wash."
  :blue   => "It's slow to spread, but puts up with more salt than anything else."
  :fur    => "The cellar's weed. It leaps on a face that's still wet from the board."
  :mites  => "They graze on molds and leave craters, as on a Mimolette."
}

table about_place(place: Place) -> Str {
  :open_shelf  => "It holds all four. Each half day, a patch goes a twentieth of the way to its resting moisture."
  :drying_room => "It holds two. A patch rests 10 points drier, and goes a fifth of the way. That suits white fuzz and blue mold."
  :damp_box    => "It holds one. A patch rests 25 points wetter, and goes a twentieth of the way. That suits an orange smear."
}

pub view Guide(on.close) {
  <dialog.Dialog class="guide" aria-label="Field guide" on.close={on.close()}>
    <header>
      <h2>"Field guide"</h2>
      <button class="ghost icon" aria-label="Close" on.click={on.close()}>
        <Icon name={icons.x}/>
      </button>
    </header>
    <p>
      "Each patch of rind has its own moisture, salt and acidity, and those decide who can live on it. "
      "Time passes only when you wait. Every day ripens one more ring inside each cheese, and you'll see them all when you cut it."
    </p>
    <ul class="species">
      for kind in Kind.all { <Species kind={kind}/> }
    </ul>
    <h3>"Places"</h3>
    <p>
      "A move takes no time, and the lens forecasts what a day in each place would do. "
      "The air never reaches the face on the board, and nothing passes between cheeses that share a place. "
      "A cut cheese can't be moved, and takes up no space."
    </p>
    <ul class="places">
      for place in Place.all {
        <li>
          <div class="scene"><Backdrop place={place} width={480}/></div>
          <h4>{place.title}</h4>
          <p>{about_place(place)}</p>
        </li>
      }
    </ul>
    <h3>"Keep her turned"</h3>
    <p class="turning">
      "Her switch has the cellar tip her every third day while you wait. "
      "Turning gives the underside air, but each face comes off the board wet. "
      "An orange smear likes that, while white fuzz and blue mold can lose by it on the open shelf, and do better turned in the drying room. "
      "Just before each day passes, she's tipped once if the face on the board has lain there for each of the last three days, even if the switch was off for them. "
      "A spin doesn't restart the count. The tip comes after all else that you did that day, and the lens's forecast allows for it."
    </p>
    <h3>"Keys"</h3>
    <p>"Tab to the cheese, move over it with the arrow keys, and press Enter to use the tool."</p>
    <shortcuts.Sheet commands={commands}/>
  </dialog.Dialog>
}

view Species(kind: Kind) {
  <li>
    <Microscope patch={specimen(kind)} seed={Int(kind)}/>
    <div>
      <h3><KindName kind={kind}/></h3>
      <p>{about(kind)}</p>
      <small>
        "Moisture {guide_limits(kind.moisture)}, salt {guide_limits(kind.salt)}, acidity {guide_limits(kind.acidity)}"
      </small>
    </div>
  </li>
}

fn specimen(kind: Kind) -> Patch {
  var patch = Patch { climate: Climate { moisture: 600, salt: 0, acidity: 0 } }
  patch.life.set(kind, 700)
  patch
}
