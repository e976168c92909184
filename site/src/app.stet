// The page: the sea fills the window.
import browser
import ./panels { Inset, Title }
import ./play

view Page() {
  <main class="dark">
    <canvas
      class="sea"
      role="img"
      aria-label="The sea at night, under a moon and drifting clouds."
      on.mount={play.show_on(element)}
    ></canvas>
    <Title/>
    <Inset/>
    if play.has_gpu == false {
      <p class="alert" role="alert">"This page needs a browser that has WebGPU."</p>
    }
  </main>
}
