// Says how the page reads the signals, and how to work it.
import widgets/dialog
import widgets/shortcuts
import ../commands
import ../rules/activities
import ../rules/delay

pub view Help(on.close) {
  <dialog.Dialog class="help" aria-label="How it works" on.close={on.close()}>
    <header>
      <h2>"How it works"</h2>
      <button class="small" on.click={on.close()}>"Close"</button>
    </header>
    <div class="halves">
      <Rules/>
      <section>
        <h3>"On the strip"</h3>
        <p>
          "Click a move to zoom into it. Drag to pan, and pinch or Ctrl+scroll to zoom. "
          "Drag a cursor to move it, or Shift+drag to set both."
        </p>
        <shortcuts.Sheet commands={commands.all}/>
      </section>
    </div>
  </dialog.Dialog>
}

view Rules() {
  <section>
    <h3>"Moves"</h3>
    <p>
      "Once a second, the crane reports its hook's height, its trolley's place and whether its lock is "
      "closed. A move runs from a grip to its release. Quay to ship is a load, ship to quay an unload, "
      "and ship to ship a reshuffle. Between moves, the hook swings empty."
    </p>
    <h3>"Waiting"</h3>
    <p>
      "A hook that stands over the truck lanes for {activities.shortest_standstill} seconds or more is "
      "taken to be waiting for a truck. Anywhere else, it's just standing still."
    </p>
    <h3>"Missing signals"</h3>
    <p>
      "A move that's missing even one second is incomplete. It's listed, but it has no kind and stays "
      "out of the averages. Lost seconds are counted as lost, and never guessed."
    </p>
    <h3>"The cards"</h3>
    <p>
      "A swing's travel goes on the card of the next move, even across a gap. That's Crane travel for "
      "a load or an unload, Reshuffles for a reshuffle or truck to truck, and Not known for an "
      "incomplete move. With no move after it, it's Crane travel. Truck waits and standing still stay "
      "on their own cards, and lost seconds are Not known."
    </p>
    <h3>"The plan"</h3>
    <p>
      "The plan allows {delay.travel_each_box} seconds of travel and {delay.wait_each_box} of waiting "
      "for each box booked, and a break of {delay.break_each_shift / 60} minutes. Crane travel has the "
      "allowance of each box with a complete load or unload, and Not known has that of the others, so "
      "it may be negative. The five cards show the time over the plan, and add up to the delay."
    </p>
    <h3>"Moves an hour"</h3>
    <p>
      "That's the complete moves between the cursors, over the time between them less the seconds that "
      "are on the Not known card."
    </p>
  </section>
}
