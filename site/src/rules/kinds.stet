// The six residents of a rind, and the conditions that each can live in.

// Conditions and populations are all counted in thousandths.
pub const full = 1000
pub type Level = Int where 0 <= it <= full

pub fn level(amount: Int) -> Level { amount.clamp(0, full) }

// It rounds up, so that a trace isn't shown as nothing.
pub fn percent(amount: Level) -> Int { amount.ceil_div(10) }

pub data Climate { moisture: Level, salt: Level, acidity: Level }

pub data Span { low: Level, high: Level }

fn span(low: Level, high: Level) -> Span { Span { low, high } }

// `vigor` is how fast a kind multiplies, as a percentage.
pub table Kind | title: Str     | moisture: Span  | salt: Span      | acidity: Span   | vigor: Int {
  yeast        | "Yeast"        | span(300, full) | span(0, 800)    | span(380, full) | 100
  white        | "White fuzz"   | span(300, 740)  | span(60, 480)   | span(0, 640)    | 75
  orange       | "Orange smear" | span(560, full) | span(280, 900)  | span(0, 520)    | 90
  blue         | "Blue mold"    | span(200, 700)  | span(300, full) | span(0, 640)    | 55
  fur          | "Cat's fur"    | span(660, full) | span(0, 260)    | span(0, 700)    | 100
  mites        | "Mites"        | span(0, 580)    | span(0, 600)    | span(0, 480)    | 70
}

pub fn Kind.is_mold(self) -> Bool { self is :white | :blue | :fur }

// Yeast can ferment, so it alone gets by against the board.
pub fn Kind.needs_air(self) -> Bool { self != :yeast }

pub spec fn is_suited(kind: Kind, climate: Climate) -> Bool {
  kind.moisture.low <= climate.moisture <= kind.moisture.high
    and kind.salt.low <= climate.salt <= kind.salt.high
    and kind.acidity.low <= climate.acidity <= kind.acidity.high
}

// How far inside its limits a kind is, going by the condition that suits it least.
pub fn Kind.comfort(self, climate: Climate) -> Int {
  claim (result >= 0) == is_suited(self, climate)
  claim -full <= result <= full

  min(
    @moisture.margin(climate.moisture),
    min(@salt.margin(climate.salt), @acidity.margin(climate.acidity)),
  )
}

// An end of the scale isn't a limit, since nothing lies beyond it.
fn Span.margin(self, value: Level) -> Int {
  above_low = if @low == 0 { full } else { value - @low }
  below_high = if @high == full { full } else { @high - value }
  min(above_low, below_high)
}

// How much there is of each kind.
pub data Life { amounts: [Level; 6] = [0; 6] }

pub fn Life.of(self, kind: Kind) -> Level { @amounts[Int(kind)] }

pub fn Life.set(edit self, kind: Kind, amount: Level) { @amounts[Int(kind)] = amount }

pub fn Life.molds(self) -> Int { @of(:white) + @of(:blue) + @of(:fur) }

// How many mites the molds can feed.
pub fn Life.grazing(self) -> Int { @molds() * 3 / 2 - 250 }

// The molds and the smear compete for room. Yeast lives under them, and mites on top.
pub fn Life.cover(self) -> Int { @molds() + @of(:orange) }

// A kind has to cover this much of a patch to be seen without a lens.
pub const visible = 200

// The kind that gives a patch its character, or none if it looks bare.
pub fn Life.ruler(self) -> Kind? {
  if @of(:mites) >= visible { return :mites }
  var leader = Kind.white
  for kind in [Kind.orange, :blue, :fur] {
    if @of(kind) > @of(leader) { leader = kind }
  }

  if @of(leader) >= visible { return leader }
  if @of(:yeast) >= visible { :yeast } else { none }
}
