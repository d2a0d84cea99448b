// Colors for the page's styles.
import colors { Color }
import shading { Rgb }
import ../rules/kinds { Kind }

// The color that stands for each kind wherever it's named.
pub table color_of(kind: Kind) -> Literal {
  :yeast  => "#ecd18a"
  :white  => "#ffffff"
  :orange => "#f08a34"
  :blue   => "#62a0ae"
  :fur    => "#938b98"
  :mites  => "#b9834f"
}

// A painter's color, as a style takes it.
pub fn css_color(color: Rgb) -> Color {
  colors.rgb(byte_of(color.r), byte_of(color.g), byte_of(color.b))
}

fn byte_of(channel: F32) -> u8 { u8((channel * 255).round().to_int_clamped(0, 255)) }
