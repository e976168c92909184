// The table of how many squid show, and how many have been caught, for each kind of cause.
import fields
import extra/data_table
import ./rules/tally { Tally }
import ./rules/trail { Cause }

data Row { cause: Text, showing: Text, caught: Text }
Row is fields.Fields

table label_of(cause: Cause) -> Str {
  :no_energy => "Out of energy"
  :slow_lamp => "Lamp catching up"
  :shadow    => "Hunter's shadow"
  :ink       => "Ink"
}

pub view Causes(showing: Tally, caught: Tally) {
  live rows = Cause.all.map(cause => Row {
    cause: label_of(cause),
    showing: showing.under(cause).with_commas(),
    caught: caught.under(cause).with_commas(),
  })

  live columns = [
    data_table.column("cause", "Cause", sortable: false),
    data_table.column("showing", "Showing", sortable: false, numeric: true),
    data_table.column("caught", "Caught", sortable: false, numeric: true),
  ]

  live table = data_table.table(@rows, row => row.cause, @columns)

  <section class="causes">
    <data_table.Table table={@table} label="Where the mistakes began" cards={false}/>
    <p>
      "{caught.copying.with_commas()} of the caught {if caught.copying == 1 { "was" } else { "were" }} only copying"
    </p>
  </section>
}
