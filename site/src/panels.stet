// The panels that lie over the sea.
import browser
import ./state/hints
import ./state/readings
import ./state/screens
import ./sea/census { Census }

pub view Inset() {
  <figure class="inset">
    <canvas
      role="img"
      aria-label="The hunter's view upward"
      on.mount={screens.mount_inset(element)}
    ></canvas>
    <figcaption>
      <h2>"What your hunter sees"</h2>
      <p class="doing">{readings.report.hunter}</p>
      <Counts census={readings.report.overhead}/>
      <p class="meals">"{readings.report.meals} caught"</p>
    </figcaption>
  </figure>
}

// The counts are also the key to the squid's colors.
pub view Counts(census: Census) {
  <ul class="counts">
    <li class="matched"><b>{census.hidden.with_commas()}</b>" hidden"</li>
    <li class="too-dark"><b>{census.dark.with_commas()}</b>" too dark"</li>
    <li class="too-bright"><b>{census.bright.with_commas()}</b>" too bright"</li>
  </ul>
}

pub view Title() {
  <header class="title">
    <h1>"Hiding in the Light"</h1>
    <p>
      "From below, a squid vanishes if its belly shines exactly as brightly as the water above it."
    </p>
    <Counts census={readings.report.swarm}/>
  </header>
}

pub view Hint() {
  if hints.next is some(hint) { <p class="hint">{hint.words}</p> }
}
