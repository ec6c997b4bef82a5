// Says how late the ship left, what the delay was made of, and who answers for it.
import ../address
import ../rules/causes { Cause }
import ../rules/delay { Overrun }
import ../ship
import ../words

pub view Verdict(on.choose: Cause) {
  live finished = ship.worked.log.size

  <section class="verdict" aria-label="The delay">
    <hgroup>
      <h2>"{ship.call.name} left " <em>{words.lateness(@finished - ship.due)}</em></h2>
      <p>
        "{ship.call.boxes_booked} boxes from {words.clock_minute(0)}, "
        "due at {words.clock(ship.due)}, done at {words.clock(@finished)}"
      </p>
    </hgroup>
    <div class="causes">
      <h3 id="causes">"Time over the plan, by cause"</h3>
      <ol aria-labelledby="causes">
        for overrun in ship.overruns key overrun.cause {
          <li>
            <CauseCard
              overrun={overrun}
              largest={ship.overruns[0].seconds()}
              on.click={on.choose(overrun.cause)}
            />
          </li>
        }
      </ol>
    </div>
    <Answers/>
    if not ship.given.ignored.is_empty() {
      <p class="alert warning ignored" role="alert">{address.notice(ship.given.ignored)}</p>
    }
  </section>
}

view Answers() {
  <div class="answers">
    <h3>"Who answers for it"</h3>
    <dl>
      for answer in ship.who_answers key answer.party {
        <div>
          <dt>{words.party_label(answer.party)}</dt>
          <dd>{words.signed_duration(answer.over_plan)}</dd>
        </div>
      }
    </dl>
  </div>
}

view CauseCard(overrun: Overrun, largest: Int, ...button) {
  live cause = overrun.cause
  live percent = 100 * max(overrun.seconds(), 0) / max(largest, 1)
  live against_plan =
    "{words.duration(overrun.actual)}, against {words.duration(overrun.planned)} planned"
  live planned_for = words.planned_for(@cause, ship.boxes)
  live explanation = "{words.cause_meaning(@cause)} That took {@against_plan}{@planned_for}."

  <button
    class="cause plain"
    data-tone={@cause.name}
    data-tip="{@explanation} Click for the half hour with the most of it."
    ...
  >
    <span>{words.cause_label(@cause)}</span>
    <strong>{words.signed_duration(overrun.seconds())}</strong>
    <span class="bar" style.width="{@percent}%"></span>
  </button>
}
