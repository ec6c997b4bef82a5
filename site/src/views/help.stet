// Says how the page reads the signals, and how to work it.
import widgets/dialog
import widgets/shortcuts
import ../commands
import ../rules/activities
import ../rules/causes { Cause }

pub view Help(on.close) {
  <dialog.Dialog class="help" aria-label="How it works" on.close={on.close()}>
    <header>
      <h2>"How it works"</h2>
      <button class="small" on.click={on.close()}>"Close"</button>
    </header>
    <div class="halves">
      <Rules/>
      <section>
        <h3>"On the strip"</h3>
        <p>
          "Click a move to zoom into it. Drag to pan, and pinch or Ctrl+scroll to zoom. "
          "Drag a cursor to move it, or Shift+drag to set both."
        </p>
        <shortcuts.Sheet commands={commands.all}/>
      </section>
    </div>
  </dialog.Dialog>
}

view Rules() {
  <section>
    <h3>"Moves"</h3>
    <p>
      "Once a second, the crane reports its hook's height, its trolley's place and whether its lock is "
      "closed. A move runs from a grip to its release. Quay to ship is a load, ship to quay an unload, "
      "and ship to ship a reshuffle. Between moves, the hook swings empty."
    </p>
    <h3>"Waiting"</h3>
    <p>
      "A hook that stands over the truck lanes for {activities.shortest_standstill} seconds or more is "
      "taken to be waiting for a truck. Anywhere else, it's just standing still."
    </p>
    <h3>"Missing signals"</h3>
    <p>
      "A move that's missing even one second is incomplete. It's listed, but it has no kind and stays "
      "out of the averages. Lost seconds are counted as lost, and never guessed."
    </p>
    <h3>"The cards"</h3>
    <p>
      "A swing's travel goes on the card of the next move, even across a gap, and with no move after "
      "it, on Crane travel. Truck waits, standing still and lost seconds stay on their own cards."
    </p>
    <h3>"The plan"</h3>
    <p>
      "The plan allows {Cause.travel.each_box} seconds of travel and {Cause.trucks.each_box} of waiting "
      "for each box, and a break of {Cause.stoppages.each_shift / 60} minutes. The five cards show each "
      "cause's time over that, and add up to the delay."
    </p>
  </section>
}
