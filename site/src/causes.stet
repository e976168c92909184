// The table of how many squid show, and how many have been caught, for each kind of cause.
import ./rules/tally { Tally }
import ./rules/trail { Cause }

table label_of(cause: Cause) -> Str {
  :no_energy => "Out of energy"
  :slow_lamp => "Lamp catching up"
  :shadow    => "Hunter's shadow"
  :ink       => "Ink"
}

pub view Causes(showing: Tally, caught: Tally) {
  <section class="causes">
    <table aria-label="Where the mistakes began">
      <thead>
        <tr>
          <th scope="col">"Cause"</th>
          <th scope="col">"Showing"</th>
          <th scope="col">"Caught"</th>
        </tr>
      </thead>
      <tbody>
        for cause in Cause.all {
          <tr>
            <td>{label_of(cause)}</td>
            <td>{showing.under(cause).with_commas()}</td>
            <td>{caught.under(cause).with_commas()}</td>
          </tr>
        }
      </tbody>
    </table>
    <p>
      "{caught.copying.with_commas()} of the caught {if caught.copying == 1 { "was" } else { "were" }} only copying"
    </p>
  </section>
}
