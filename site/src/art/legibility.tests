// Whether a visitor can make out each tool's mark, in the pixels that reach them.
import shading { Rgb, rgb, vec2 }
import ../rules/cheese { Cheese }
import ../rules/cube { Face, spot_count }
import ../rules/kinds { Kind, full }
import ../rules/paste { Care }
import ../rules/tools { Tool }
import ./camera { Camera, face_point_of }
import ./look { looks_of }
import ./painter { Cut, Sitting, cut_of, portrait }
import ./probe { paste_under }
import ./specimen { tool_like }

const mixes: List<List<Tool>> = [
  [:salt],
  [:cloth],
  [:brush],
  [:salt, :cloth],
  [:salt, :brush],
  [:cloth, :brush],
  [:salt, :cloth, :brush],
]

fn care_all_over(tools: [Tool]) -> List<Care> {
  var care = Care {}
  for tool in tools { care.note(tool) }
  List.filled(spot_count, care)
}

// Each day's tools are used on all six faces, and the last day's just before the cut. The first day
// has a bare rind, and the others have that ruler.
fn cheese_with(days: [List<Tool>], ruler: Kind?) -> Cheese {
  var cheese = Cheese(:blanche, 5), ruled = copy cheese.rind
  if ruler is some(kind) {
    for edit patch in ruled.patches { patch.life.set(kind, full) }
  }

  for day, tools in days[..days.size - 1] {
    cheese.paste.ripen(
      if day == 0 { cheese.rind } else { ruled },
      care_all_over(tools),
      :bottom,
      :open_shelf,
    )
  }

  Cheese { ..cheese, care: care_all_over(days[days.size - 1]), is_cut: true }
}

// A picture that's `painted` pixels wide, and that a browser has scaled to be `shown` wide.
data Picture { pixels: List<u8>, painted: Size, shown: Size }

fn Picture.at(self, x: Int, y: Int) -> Rgb {
  from = (vec2(F32(x), F32(y)) + 0.5) * F32(@painted) / F32(@shown) - 0.5
  (left, top) = (from.x.to_int_clamped(0, @painted), from.y.to_int_clamped(0, @painted))
  upper = @source(left, top).mix(@source(left + 1, top), from.x - F32(left))
  lower = @source(left, top + 1).mix(@source(left + 1, top + 1), from.x - F32(left))
  upper.mix(lower, from.y - F32(top))
}

fn Picture.source(self, x: Int, y: Int) -> Rgb {
  at = 4 * (y * @painted + x)
  rgb(F32(@pixels[at]), F32(@pixels[at + 1]), F32(@pixels[at + 2]))
}

// A pixel is plain to see if it's far from every color that would be around it without the care.
fn stands_out(color: Rgb, unmarked: Picture, x: Int, y: Int) -> Bool {
  [(0, 0), (-2, 0), (2, 0), (0, -2), (0, 2)].all(((right, down)) => {
    gap = color - unmarked.at(x + right, y + down)
    max(gap.r.abs(), max(gap.g.abs(), gap.b.abs())) >= 40
  })
}

// A third of one side of a day's ring, which is as long as a dab is wide.
data Stretch { day: Size, face: Face, third: Int }

// How many pixels of each stretch are plainly each tool's.
fn marks_seen(
  cheese: Cheese,
  knife_at: F64,
  painted: Size,
  shown: Size,
) -> Map<(Stretch, Tool), Int> {
  half = cut_of(cheese) else panic("she's been cut")
  cut = Cut { ..half, knife: half.knife.slid_to(knife_at) }
  sitting = Sitting { looks: looks_of(cheese), camera: Camera(cheese.pose, yaw: 0.2), cut }
  var blank = copy cut
  blank.strata.marks.fill(0)
  picture = Picture { pixels: portrait(sitting, painted), painted, shown }
  unmarked = Picture {
    pixels: portrait(Sitting { ..sitting, cut: blank }, painted),
    painted,
    shown,
  }

  var seen = Map<(Stretch, Tool), Int>()
  for y in 2..shown - 4 {
    for x in 2..shown - 4 {
      color = picture.at(x, y)
      tool = tool_like(color) else continue
      if not stands_out(color, unmarked, x, y) { continue }
      middle = (vec2(F32(x), F32(y)) + 0.5) / F32(shown)
      point = paste_under(sitting.camera, cut, middle) else continue
      day = cut.strata.day_at(point) else continue
      spot = face_point_of(point).spot()
      third = (if spot.face is :top | :bottom { spot.column } else { spot.row }) / 5
      seen.get_or_insert((Stretch { day, face: spot.face, third }, tool), 0) += 1
    }
  }

  seen
}

// The first ring touches the rind and the last the chalk. Those two, the bare ones and the ones on
// the board are as thin as a ring can be.
test "each tool of a day is plain to see all round its ring, whatever else was used" {
  set_time_limit(120s)

  // These are the page, in a window of 1280 by 800, and the saved picture.
  (painted, shown) = each((1100, 734), (1400, 1400))

  // Each run has its own ruler or none, its own mix at both ends, and its own position of the
  // knife.
  run = each(0..7)
  days = [mixes[run], []] + mixes.flat_map(mix => [mix, []]) + [mixes[run]]
  seen = marks_seen(cheese_with(days, Kind.all.get(run)), F64(run * 8 - 24), painted, shown)
  for day, tools in days {
    // Scaling blurs a little of each mark into the blank days beside it.
    if tools.is_empty() { continue }
    for face in [Face.top, :right, :bottom, :left] {
      for third in 0..3 {
        stretch = Stretch { day, face, third }
        plain = Tool.all.filter(tool => (seen.get((stretch, tool)) else 0) >= 5)
        traces = Tool.all.filter(tool => seen.has((stretch, tool)))
        expect (stretch, plain, traces) == (stretch, tools, tools)
      }
    }
  }
}

test "the short rings near the heart of a six-week cheese show each tool too" {
  set_time_limit(120s)
  days = List.filled(29, List<Tool>()) + mixes.flat_map(mix => [[], mix])
  seen = marks_seen(cheese_with(days, :blue), 0, 1100, 734)
  for day, tools in days {
    if tools.is_empty() { continue }
    in_ring = Tool.all.map(
      tool => seen
        .map(((stretch, like), pixels) => if stretch.day == day and like == tool {
          pixels
        } else {
          0
        })
        .sum()
    )
    expect (day, Tool.all.filter(tool => in_ring[Int(tool)] >= 20)) == (day, tools)
  }
}
