// Lists the whole shift's stops, for the planner to give each its reason.
import browser
import fields
import icons { Icon }
import extra/data_table
import ../captions
import ../rules/causes { Reason }
import ../rules/stops
import ../ship
import ../statement
import ../viewing { study }
import ../words

// `index` is the stop's position in its shift.
data StopRow { index: Size, began: Text, time: Text, place: Text }

StopRow is fields.Fields

fn row_for(index: Size) -> StopRow {
  stop = ship.shift.stops[index]
  StopRow {
    index,
    began: words.clock(stop.span.from),
    time: words.duration(stop.seconds),
    place: captions.stopping_place(stop.place),
  }
}

pub view StopList(desk: study) {
  live columns = [
    data_table.column("began", "Began", sortable: false),
    data_table.column("time", "Time", sortable: false, numeric: true),
    data_table.column("place", "Place", sortable: false),
    data_table.column("reason", "Reason", sortable: false, has_data: false),
  ]
  live rows = stops.longest_first(ship.shift.stops).map(index => row_for(index))
  live one_page = data_table.Query { page_size: max(@rows.size, 1) }
  live table = data_table.table(@rows, row => row.began, @columns, @one_page)

  fn download() {
    text = statement.as_csv(ship.number, ship.voyage, ship.account)
    Files.download(File([text], "ship-{ship.number}-statement.csv"))
  }

  <section class="panel stops" aria-label="The list of stops">
    <header>
      <h2>"Stops"</h2>
      <p>"{@rows.size} in the whole shift, longest first. Click one to see it on the strip."</p>
      <button class="small" on.click={download()}>
        <Icon name={icons.download}/>"Download statement"
      </button>
    </header>
    <data_table.Table
      table={@table}
      label="Stops"
      cards={false}
      class="stop-rows"
      empty="The hook never stood still."
    >
      view cell(row, field) { <Cell desk={desk} row={row} field={field}/> }
    </data_table.Table>
  </section>
}

view Cell(desk: study, row: StopRow, field: Str) {
  fn open() {
    desk.show_stop(ship.shift.stops[row.index])
    Window.scroll_into_view("strip")
  }

  match field {
    "began" => <button class="link row-link" on.click={open()}>{row.began}</button>
    "time" => "{row.time}"
    "place" => "{row.place}"
    else => <select
      aria-label="Reason for {row.began}"
      value={ship.account.reasons[row.index]}
      on.change={ship.give_reason(row.index, value)}
    >
      for reason in Reason.all {
        <option value={reason.name}>{words.reason_label(reason)}</option>
      }
    </select>
  }
}
