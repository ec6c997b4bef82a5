import icons { Icon }
import ../invent/voyage { ShipNumber }
import ../ship

pub view Masthead(on.help) {
  <header class="masthead">
    <h1><Icon name={icons.container}/>"Crane Cycle Strip"</h1>
    <p>"Tanger Med, crane 4. A made-up night shift, ship {ship.number}."</p>
    <nav aria-label="Ships and help">
      <button class="ghost small" on.click={on.help()}>"How it works"</button>
      if ShipNumber.of(ship.number - 1) is some(previous) {
        <a class="button small" href={ship.link_to(previous)}>"Previous ship"</a>
      }
      if ShipNumber.of(ship.number + 1) is some(next) {
        <a class="button small" href={ship.link_to(next)}><Icon name={icons.ship}/>"Next ship"</a>
      }
    </nav>
  </header>
}
