import ../art/colors { color_of }
import ../rules/kinds { Kind }

// A kind's name, after a dot of its color.
pub view KindName(kind: Kind) {
  <span class="kind"><i style.background-color={color_of(kind)}></i>{kind.title}</span>
}
