// What happened between the two cursors.
import fields
import extra/data_table
import ../rules/legs { Kind }
import ../rules/rates
import ../rules/span { Span }
import ../rules/totals
import ../ship
import ../words

pub view Totals(cursors: Span) {
  <section class="panel totals" aria-label="Between the cursors">
    <header>
      <h2>"Between the cursors"</h2>
      <p>"{words.clock(cursors.from)} to {words.clock(cursors.to)}"</p>
    </header>
    if cursors.seconds() > 0 {
      pace = words.rate(rates.moves_an_hour(ship.shift, cursors))
      boxes = rates.boxes_an_hour(ship.account, cursors)
      <div class="headlines">
        <dl class="move-totals">
          <div><dt>"Time"</dt><dd>{words.duration(cursors.seconds())}</dd></div>
          <div>
            <dt>"Complete moves"</dt><dd>"{totals.complete_moves(ship.shift, cursors)}"</dd>
          </div>
          <div><dt>"Complete moves an hour"</dt><dd>{pace}</dd></div>
        </dl>
        <dl class="rates">
          <div><dt>"Gross boxes an hour"</dt><dd>{words.rate(boxes.gross)}</dd></div>
          <div><dt>"Net boxes an hour"</dt><dd>{words.rate(boxes.net)}</dd></div>
        </dl>
      </div>
      <div class="halves">
        <TimeSpent cursors={cursors}/>
        <Averages cursors={cursors}/>
      </div>
      <Footnote cursors={cursors}/>
    } else {
      <p class="empty">
        "The cursors are on the same second. Drag them apart to total the moves between them."
      </p>
    }
  </section>
}

view TimeSpent(cursors: Span) {
  live shares = totals.time_between(ship.shift, cursors)

  <ul class="shares" aria-label="Time by activity">
    for share in @shares key share.activity {
      <li data-tone={share.activity.name} class.nothing={share.seconds == 0}>
        <span
          class="bar"
          style.width="{100.0 * F64(share.seconds) / F64(max(cursors.seconds(), 1))}%"
        ></span>
        <span><i class="swatch"></i>{words.activity_label(share.activity)}</span>
        <span>{words.duration(share.seconds)}</span>
      </li>
    }
  </ul>
}

data Tally { kind: Text, count: Int, average: Text, waiting: Text }

Tally is fields.Fields

fn tally(kind: Kind, cursors: Span) -> Tally {
  mean = totals.average(ship.shift, cursors, kind)
  Tally {
    kind: words.kind_label(kind),
    count: totals.count_between(ship.shift, cursors, kind),
    average: mean.map(it => words.duration(it.duration)) else "–",
    waiting: mean.map(it => words.duration(it.waiting)) else "–",
  }
}

view Averages(cursors: Span) {
  live columns = [
    data_table.column("kind", "Kind", sortable: false),
    data_table.column("count", "No.", sortable: false, numeric: true),
    data_table.column("average", "Average", sortable: false, numeric: true),
    data_table.column("waiting", "Avg. wait", sortable: false, numeric: true),
  ]
  live tallies = Kind.all.map(kind => tally(kind, cursors))
  live table = data_table.table(@tallies, row => row.kind, @columns)

  <data_table.Table table={@table} label="Averages" cards={false} class="averages"/>
}

view Footnote(cursors: Span) {
  live cut = totals.legs_cut_by(ship.shift, cursors).map(leg => leg.kind)
  live left_out = rates.seconds_left_out(ship.shift, cursors)
  live has_gap = ship.shift.activities[cursors.from..cursors.to].has(:no_signal)

  <p class="footnote">
    "Averages leave out what's incomplete."
    if @left_out > 0 {
      " The moves an hour leave out {words.duration(@left_out)} that's on the Not known card."
    }
    if not @cut.is_empty() {
      " The cursors cut {words.legs_counted(@cut)}, counted only as time."
    }
    if @has_gap { " A long gap can hide a move, or list one twice." }
  </p>
}
