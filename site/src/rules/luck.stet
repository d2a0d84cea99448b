// Chance that can be repeated, so that a saved cellar grows the same way each time it's opened.
import ./kinds { Level, full }

// A seed for one part of something, such as one day of a cheese, or one patch on that day.
pub fn branch(seed: u32, part: Int) -> u32 {
  var bits = seed +% u32.wrap(part) *% 0x9e3779b9
  bits = (bits ^ (bits >> 16)) *% 0x21f0aaad
  bits = (bits ^ (bits >> 15)) *% 0x735a2d97
  bits ^ (bits >> 15)
}

pub fn draw(seed: u32, part: Int) -> Level { Int(branch(seed, part)) % full }
