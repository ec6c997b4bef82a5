// Says how late the ship left, what the delay was made of, and who answers for it.
import ../address
import ../rules/causes { Cause }
import ../rules/delay { Overrun }
import ../rules/minutes
import ../ship
import ../words

// This is outside the views, since they start over for each ship.
var in_minutes = false

// How the parts of the delay read. They're rounded together, so that they still add up to it.
fn as_shown(parts: [Int], is_rounded: Bool) -> List<Text> {
  if is_rounded {
    minutes.share_out(parts).map(words.signed_minutes)
  } else {
    parts.map(words.signed_duration)
  }
}

pub view Verdict(on.choose: Cause) {
  live late = ship.seconds_late
  live times = as_shown(ship.overruns.map(overrun => overrun.seconds()), @in_minutes)

  <section class="verdict" aria-label="The delay">
    if ship.request.unread_ship is some(said) {
      <p class="alert warning ignored" role="alert">{address.ship_notice(said)}</p>
    }
    <hgroup>
      <h2>
        "{ship.voyage.name} left "
        <em data-exact={words.lateness(@late)}>{words.lateness(@late, in_minutes: @in_minutes)}</em>
      </h2>
      <p>
        "{ship.voyage.boxes_booked} boxes from {words.clock_minute(0)}, "
        "due at {words.clock(ship.due)}, done at {words.clock(ship.shift.log.size)}"
      </p>
    </hgroup>
    <div class="causes">
      <h3 id="causes">"Time over the plan, by cause"</h3>
      <ol aria-labelledby="causes">
        for index, overrun in ship.overruns key overrun.cause {
          <li>
            <CauseCard
              overrun={overrun}
              time={@times[index]}
              largest={ship.overruns[0].seconds()}
              on.click={on.choose(overrun.cause)}
            />
          </li>
        }
      </ol>
    </div>
    <Answers/>
    if not ship.reasons_in_address.ignored.is_empty() {
      <p class="alert warning ignored" role="alert">
        {address.reasons_notice(ship.reasons_in_address.ignored)}
      </p>
    }
  </section>
}

view Answers() {
  live times = as_shown(ship.figures.map(answer => answer.over_plan), @in_minutes)

  <div class="answers">
    <h3>"Who answers for it"</h3>
    <dl>
      for index, answer in ship.figures key answer.party {
        <div>
          <dt>{words.party_label(answer.party)}</dt>
          <dd>{@times[index]}</dd>
        </div>
      }
    </dl>
    <label><input type="checkbox" checked={edit @in_minutes}/>"Whole minutes"</label>
  </div>
}

view CauseCard(overrun: Overrun, time: Str, largest: Int, ...button) {
  live cause = overrun.cause
  live percent = 100 * max(overrun.seconds(), 0) / max(largest, 1)
  live against_plan =
    "{words.duration(overrun.actual)}, against {words.duration(overrun.planned)} planned"
  live planned_for = words.planned_for(@cause, ship.boxes)
  live explanation = "{words.cause_meaning(@cause)} That took {@against_plan}{@planned_for}."

  <button
    class="cause plain"
    data-tone={@cause.name}
    data-tip="{@explanation} Click for the half hour with the most of it."
    ...
  >
    <span>{words.cause_label(@cause)}</span>
    <strong>{time}</strong>
    <span class="bar" style.width="{@percent}%"></span>
  </button>
}
