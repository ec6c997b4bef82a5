// Lists the moves and swings between the cursors.
import browser
import icons { Icon }
import extra/data_table { DataTable }
import ../listing { Entry }
import ../rules/span { Span }
import ../rules/totals
import ../search
import ../ship
import ../viewing { study }
import ../words

live entries = listing.entries(ship.shift)

fn time_column(field: Str, label: Str) -> data_table.Column {
  data_table.column(field, label, numeric: true, searchable: false)
}

// A search takes no kind out of the filter, and one that's checked stays wherever the cursors go.
fn kind_options(rows: [Entry], query: data_table.Query) -> List<data_table.FilterOption> {
  var kinds = Set.of(query.filter_values("kind"))
  for row in rows { kinds.add(row.kind) }
  kinds.keys().sorted().map(kind => data_table.FilterOption { value: kind, label: kind })
}

pub view Ledger(desk: study, cursors: Span, on.widen) {
  var query = data_table.Query {}
  live rows = totals.positions_between(ship.shift, cursors).map(index => @entries[index])

  // The table's own search takes each word by itself, so it's only given the rows that ours finds.
  // It has to see their clock times too, or it would drop those that were found by a time.
  live terms = search.terms_in(@query.search)
  live found = @rows.filter(entry => search.finds(@terms, entry))
  live columns = [
    data_table.column("name", "Name", also_shows: ["clock"]),
    data_table.column("kind", "Kind", options: kind_options(@rows, @query)),
    data_table.column("route", "Route"),
    time_column("began", "Began"),
    time_column("seconds", "Time"),
    time_column("travel", "Travel"),
    time_column("waiting", "Truck wait"),
    time_column("standing", "Standing"),
    time_column("unheard", "No signal"),
  ]
  live table = data_table.table(
    @found,
    entry => entry.name,
    @columns,
    @query,
    default_sort: "began",
    on.query: @query = value,
  )

  fn download() {
    text = listing.as_csv(@table.matching_rows())
    Files.download(File([text], "ship-{ship.number}-moves.csv"))
  }

  <section class="panel ledger" aria-label="The list of moves">
    <header>
      <h2>"Moves and swings between the cursors"</h2>
      <p>"{@rows.size} of the shift's {@entries.size}"</p>
    </header>
    <DataTable
      table={@table}
      label="Moves and swings"
      cards={false}
      class="pin-first"
      empty="No whole move lies between the cursors. Drag them further apart."
    >
      view cell(entry, field) { <Cell desk={desk} entry={entry} field={field}/> }
      view buttons() {
        <button class="ghost" disabled={cursors == ship.shift.whole()} on.click={on.widen()}>
          "Total the whole shift"
        </button>
        <button disabled={@table.total == 0} on.click={download()}>
          <Icon name={icons.download}/>"Download CSV"
        </button>
      }
    </DataTable>
  </section>
}

view Cell(desk: study, entry: Entry, field: Str) {
  live leg = ship.shift.legs[entry.index]

  fn open() {
    desk.zoom_into(entry.index)
    Window.scroll_into_view("closeup")
  }

  match field {
    "name" => <button
      class="link row-link"
      aria-current={if desk.chosen == entry.index { "true" }}
      on.click={open()}
    >
      {entry.name}
    </button>
    "kind" => <span data-tone={@leg.kind.name}><i class="swatch"></i>{entry.kind}</span>
    "route" => "{entry.route}"
    "began" => "{entry.clock}"
    "seconds" => "{words.leg_duration(@leg)}"
    "travel" => <Time seconds={entry.travel}/>
    "waiting" => <Time seconds={entry.waiting} class="waiting"/>
    "standing" => <Time seconds={entry.standing}/>
    else => <Time seconds={entry.unheard}/>
  }
}

view Time(seconds: Int, ...span) {
  if seconds == 0 {
    <span class="muted">"–"</span>
  } else {
    <span ...>{words.duration(seconds)}</span>
  }
}
