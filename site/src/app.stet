import icons { Icon }
import widgets/tooltips
import ./invent/voyage { ShipNumber }
import ./ship
import ./viewing { study }
import ./views/strip { Strip }
import ./views/verdict { Verdict }

view Page() {
  <main class="page">
    <Masthead/>
    <Desk key={ship.number}/>
    <tooltips.Tooltips/>
  </main>
}

// This starts over for each ship.
view Desk() {
  live desk = study(ship.worked)

  <Verdict/>
  <Strip desk={@desk}/>
}

view Masthead() {
  <header class="masthead">
    <h1><Icon name={icons.container}/>"Crane Cycle Strip"</h1>
    <p>"Tanger Med, crane 4. A made-up night shift, ship {ship.number}."</p>
    <nav aria-label="Ships">
      if ShipNumber.of(ship.number - 1) is some(previous) {
        <a class="button ghost small" href="?ship={previous}">"Previous ship"</a>
      }
      if ShipNumber.of(ship.number + 1) is some(next) {
        <a class="button small" href="?ship={next}"><Icon name={icons.ship}/>"Next ship"</a>
      }
    </nav>
  </header>
}
