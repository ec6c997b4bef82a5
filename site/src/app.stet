import icons { Icon }
import widgets/tooltips
import ./invent/voyage { ShipNumber }
import ./ship
import ./views/verdict { Verdict }

view Page() {
  <main class="page">
    <Masthead/>
    <Verdict/>
    <tooltips.Tooltips/>
  </main>
}

view Masthead() {
  <header class="masthead">
    <h1><Icon name={icons.container}/>"Crane Cycle Strip"</h1>
    <p>"Tanger Med, crane 4. A made-up night shift, ship {ship.number}."</p>
    <nav aria-label="Ships">
      if ShipNumber.of(ship.number - 1) is some(previous) {
        <a class="button ghost small" href="?ship={previous}">"Previous ship"</a>
      }
      if ShipNumber.of(ship.number + 1) is some(next) {
        <a class="button small" href="?ship={next}"><Icon name={icons.ship}/>"Next ship"</a>
      }
    </nav>
  </header>
}
