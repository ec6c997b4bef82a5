// Says how the page reads the signals, and how to work it.
import fields
import extra/data_table
import widgets/dialog
import widgets/shortcuts
import ../commands
import ../rules/activities
import ../rules/causes { Reason }
import ../rules/delay
import ../rules/legs
import ../words

pub view Help(on.close) {
  <dialog.Dialog class="help" aria-label="How it works" on.close={on.close()}>
    <header>
      <h2>"How it works"</h2>
      <button class="small" on.click={on.close()}>"Close"</button>
    </header>
    <div class="halves">
      <Rules/>
      <section>
        <h3>"On the strip"</h3>
        <p>
          "Click a move to zoom into it. Drag to pan, and pinch or Ctrl+scroll to zoom. "
          "Drag a cursor to move it, or Shift+drag to set both."
        </p>
        <shortcuts.Sheet commands={commands.all}/>
      </section>
    </div>
  </dialog.Dialog>
}

view Rules() {
  <section>
    <h3>"Moves"</h3>
    <p>
      "Once a second, the crane reports its hook's height, its trolley's place and whether its lock is "
      "closed. A move runs from a grip to its release. Quay to ship is a load, ship to quay an unload, "
      "and ship to ship a reshuffle. Between moves, the hook swings empty."
    </p>
    <h3>"Waiting"</h3>
    <p>
      "A hook that stands over the truck lanes for {activities.shortest_standstill} seconds or more is "
      "taken to be waiting for a truck. Anywhere else, it's just standing still."
    </p>
    <h3>"Missing signals"</h3>
    <p>
      "A move that's missing even one second is incomplete. It's listed, but it has no kind and stays "
      "out of the averages. Lost seconds are counted as lost, and never guessed."
    </p>
    <h3>"The cards"</h3>
    <p>
      "A swing's travel goes on the card of the next move, even across a gap. That's Crane travel for "
      "a load or an unload, Reshuffles for a reshuffle or truck to truck, and Not known for an "
      "incomplete move. With no move after it, it's Crane travel. A stop is on its reason's card, "
      "and lost seconds are Not known."
    </p>
    <p>
      "If the hook stops behind the lanes on its way to a reshuffle or truck to truck, all the empty "
      "travel since the move before goes on Crane travel instead, whatever the stop's reason."
    </p>
    <h3>"The plan"</h3>
    <p>
      "The plan allows {delay.travel_each_box} seconds of travel and {delay.wait_each_box} of waiting "
      "for each box booked, and a break of {delay.break_each_shift / 60} minutes. Crane travel has the "
      "allowance of each box with a complete load or unload, and Not known has that of the others, so "
      "it may be negative. The five cards show the time over the plan, and add up to the delay."
    </p>
    <h3>"Moves an hour"</h3>
    <p>
      "That's the complete moves between the cursors, over the time between them less the seconds that "
      "are on the Not known card."
    </p>
    <RulesForStops/>
    <RulesForMinutes/>
  </section>
}

view RulesForStops() {
  <h3>"Stops and their reasons"</h3>
  <p>
    "A stop is one stay in one place. It begins at its first second of truck wait or standing still, "
    "and its time is the count of those seconds. A grip, a release or a gap of up to "
    "{legs.longest_bridged_gap} seconds doesn't part it."
  </p>
  <p>
    "A truck wait starts as Late truck, and any other stop as None given. You can give any stop any "
    "reason. The cards follow the reasons, and keep their allowances. A reason never changes the "
    "delay, a move, an activity, an average or the moves an hour."
  </p>
  <ReasonTable/>
  <h3>"Who answers"</h3>
  <p>
    "Besides their stops, Ship has the travel in reshuffles aboard, and in the swings to them, "
    "but never a trip to or from a stop behind the lanes. Terminal has the rest of the Reshuffles "
    "card, and Crane travel. Not settled has the Not known card, with its allowance, so Ship and "
    "Weather never answer for a lost second."
  </p>
  <p>
    "The break's {delay.break_each_shift / 60} minutes cover Meal break stops first. What's left covers "
    "None given stops, up to their time, and that part is allowed to Not settled. Every other "
    "allowance is the Terminal's. A figure may be negative, and the four add up to the delay."
  </p>
  <h3>"Boxes an hour"</h3>
  <p>
    "Both rates count only the complete loads and unloads between the cursors. Gross divides by the "
    "same time as the moves an hour. Net also leaves out the Ship's seconds, the Weather's and meal "
    "breaks. A rate shows as – if no time is left."
  </p>
  <h3>"Keeping the reasons"</h3>
  <p>
    "They're in the page's address, so a reload or a link gives the same answers. So do Back and "
    "Forward. Next ship and Previous ship bring a ship back with the reasons that it last had, until "
    "the page is reloaded or closed. A reason that's unknown, or is for no stop, is ignored, and the "
    "page says so. If the address's ship can't be read, the page says that too, and shows ship 1 with "
    "none of its reasons. Download statement gives the ship, the delay, the four figures and every "
    "stop, with times in whole seconds."
  </p>
}

view RulesForMinutes() {
  <h3>"Whole minutes"</h3>
  <p>
    "Tick Whole minutes to round the delay, the five cards and the four figures. The delay goes to the "
    "nearest minute, and half a minute goes up. Every other time keeps its seconds."
  </p>
  <p>
    "The cards still add up to the delay, and so do the figures. Each is rounded down, and the minutes "
    "that are still needed go to those with the most seconds left over, or on a tie to the first. So "
    "one may miss its nearest minute, but it's always less than a minute from its exact time."
  </p>
  <p>"The statement has the delay and the figures in both seconds and minutes, ticked or not."</p>
}

data ReasonRow { reason: Text, card: Text, party: Text }

ReasonRow is fields.Fields

view ReasonTable() {
  live columns = [
    data_table.column("reason", "Reason", sortable: false),
    data_table.column("card", "Card", sortable: false),
    data_table.column("party", "Who answers", sortable: false),
  ]
  live rows = Reason.all.map(reason => ReasonRow {
    reason: words.reason_label(reason),
    card: words.cause_label(reason.cause),
    party: words.party_label(reason.party),
  })

  live table = data_table.table(@rows, row => row.reason, @columns)

  <data_table.Table table={@table} label="Reasons" cards={false} class="reasons"/>
}
