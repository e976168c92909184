// The page: the sea fills the window.
import browser
import widgets/toasts
import ./card { Card }
import ./causes { Causes }
import ./controls
import ./panels { Hint, Inset, Title }
import ./state/following
import ./state/hand
import ./state/play
import ./state/readings
import ./state/screens
import ./rules/energy { Ledger }
import ./sea/world { World }

// A panic in a tick or a frame would stop the sea for good.
must only panic explicitly

// The rules for a tick are the whole story, since no control can set a lamp or replace a squid.
claim never uses Ledger.shine except [World.new, World.step]
claim never uses Ledger.hatch except [World.new, World.step]

view Page() {
  <main class="dark" on.keydown={controls.press_key(event)}>
    <canvas
      class="sea"
      role="img"
      aria-label="The sea at night, with thousands of glowing squid. Drag in the sky to slide a cloud, or in the water to lead a hunter."
      on.mount={screens.mount_sea(element)}
      on.pointerdown={hand.press(event)}
      on.pointermove={hand.drag(event)}
      on.pointerup={hand.release(event)}
      on.pointercancel={hand.release(event)}
    ></canvas>
    <div
      class="clearing"
      class.with-trails={readings.shows_trails}
      on.mount={screens.mount_clearing(element)}
    ></div>
    if following.diary is none { <Hint/> }
    <div class="panels">
      if following.diary is some(diary) {
        <Card
          diary={diary}
          is_hunted={play.is_hunting}
          on.hunt={following.toggle_hunt()}
          on.follow={following.follow(value)}
        />
      } else {
        <Title/>
      }
      <div class="beside">
        if readings.shows_trails {
          <Causes showing={readings.showing} caught={readings.caught}/>
        }
        <Inset/>
      </div>
    </div>
    <controls.Toolbar/>
    <toasts.ToastList/>
    if screens.has_gpu == false {
      <p class="alert" role="alert">"This page needs a browser that has WebGPU."</p>
    }
  </main>
}
