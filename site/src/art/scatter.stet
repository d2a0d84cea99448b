// Chance for the drawings, which have to look the same each time.
import ../rules/luck

// A number from 0 to 1 that's the same each time for these arguments.
pub fn scatter(item: Int, aspect: Int) -> F64 {
  F64(luck.draw(luck.branch(7, aspect), item)) / 1000
}
