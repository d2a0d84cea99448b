// The day, and the buttons that leave the cellar alone for a while.
import icons { Icon }
import ../bench
import ../keeper
import ../rules/paste { last_day }

pub view Calendar() {
  live can_leave = keeper.cellar.allows(:wait_a_day)

  <div class="calendar row" role="group" aria-label="Time">
    <p class="day" role="status"><strong>"Day {keeper.cellar.day}"</strong>" of {last_day}"</p>
    <div class="waits row">
      <button class="primary" disabled={not @can_leave} on.click={bench.pass_days(1)}>
        <Icon name={icons.moon}/>"Wait a day"
      </button>
      <button disabled={not @can_leave} on.click={bench.pass_days(3)}>"3 days"</button>
      <button disabled={not @can_leave} on.click={bench.pass_days(7)}>"A week"</button>
    </div>
  </div>
}
