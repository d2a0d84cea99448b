// The page's one cellar. Every change to it goes through `perform`.
import ./rules/cellar { Cellar, Deed }

pub var cellar = Cellar(u32(Random.below(1 << 32)))

pub fn perform(deed: Deed) { @cellar.apply(deed) }
