// The color that stands for each kind wherever it's named.
import ../rules/kinds { Kind }

pub table color_of(kind: Kind) -> Literal {
  :yeast  => "#ecd18a"
  :white  => "#ffffff"
  :orange => "#f08a34"
  :blue   => "#62a0ae"
  :fur    => "#938b98"
  :mites  => "#b9834f"
}
