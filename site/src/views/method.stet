// Says how the figures were reached.
import widgets/shortcuts
import ../format
import ../keys
import ../rules/span { minute }
import ../rules/tally { sum_of_rides }
import ../state

const wait_choices: List<Int> = [15, 30, 60, 120, 240]

pub view Method() {
  <section class="method" aria-label="How the miles are sorted">
    <div><h2>"Shared miles count once"</h2><SharedMiles/></div>
    <div>
      <h2>"Cruising or unexplained?"</h2>
      <p>
        "Driving between two jobs is cruising if they're at most " <WaitChoice/>
        " apart. In a longer gap the car is off duty, and its miles are unexplained. "
      </p>
    </div>
    <div>
      <h2>"Between two readings"</h2>
      <p>
        "The car is taken to keep a steady speed. If the readings are over 30 min apart, time on "
        "duty gets the miles first, at up to 60 mph. If they're over 2 h and at most 5 miles apart, "
        "all off duty, the car is taken to park after 10 min. The closer the readings, the truer "
        "the split."
      </p>
    </div>
    <div>
      <h2>"Stated miles"</h2>
      <p>
        "Between readings over 6 min apart, rides get their stated miles first, and the other time "
        "shares the rest. They're scaled down if the odometer gained less, and up if the rest would "
        "need over 60 mph and over the car's average. Where they overlap, the fastest sets the speed. "
        "A ride is overstated if the readings around it gain over 2 miles less than it states, or "
        "than the unshared rides between them state together."
      </p>
    </div>
    <div>
      <h2>"Stacked colors"</h2>
      <p>
        "Stretches that are too thin to see share a column, and each color's area is still its share "
        "of the hours or miles. The gray marks under a strip are parked time."
      </p>
    </div>
    <div class="wide-only"><h2>"Keys"</h2><shortcuts.Sheet commands={keys.commands}/></div>
  </section>
}

view SharedMiles() {
  live added_up = sum_of_rides(state.open.ledger, state.looking.selection)
  live excess = @added_up - state.totals.carrying

  <p id="shared-miles">
    if @excess == 0 {
      "No miles are shared in this selection. "
    } else {
      "Adding up the selected rides would give {format.miles(@added_up)}, which is {format.miles(@excess)} too many. "
    }
    "A job that's accepted early is fetching only once the car is empty."
  </p>
}

view WaitChoice() {
  <select
    aria-label="Longest gap that counts as cruising"
    value={state.open.ledger.longest_wait}
    on.change={state.set_longest_wait(value)}
  >
    for minutes in wait_choices {
      <option value="{minutes * minute}">{format.duration(minutes * minute)}</option>
    }
  </select>
}
