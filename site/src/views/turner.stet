// The chosen cheese's switch, by which the cellar keeps her turned.
import ../bench

pub view Turner() {
  <label class="turner">
    <input
      type="checkbox"
      role="switch"
      checked={bench.is_kept_turned}
      on.change={bench.keep_turned(checked)}
    />
    "Keep her turned"
  </label>
}
