// The card that shows what the followed squid sees, shines and has left to spend.
import ./diary { Diary }
import ./rules/energy { SquidId, full_gut, full_reserve }
import ./rules/lamp

pub view Card(diary: Diary, is_hunted: Bool, on.hunt, on.follow: SquidId) {
  // The three lights share a scale, so that a mismatch shows as bars of different lengths.
  brightest = max(max(diary.water, diary.seen), max(diary.account.lamp, 1))

  <section class="diary" aria-label="Your squid">
    <h2>{diary.heading()}</h2>
    <dl>
      <Gauge label="The water" amount={diary.water} most={brightest}/>
      <Gauge label="Its eyes" amount={diary.seen} most={brightest}/>
      <Gauge label="Its lamp" amount={diary.account.lamp} most={brightest}/>
    </dl>
    <dl class="energy">
      <Gauge label="Reserve" amount={diary.account.reserve} most={full_reserve}/>
      <Gauge label="Gut" amount={diary.account.gut} most={full_gut}/>
    </dl>
    <p class="price">
      "Its lamp burns {lamp.cost(diary.account.lamp).with_noun("unit", "units")} a tick"
    </p>
    <p class="verdict">{diary.verdict()}</p>
    if diary.story is some(story) {
      <p class="origin">{story.origin() else ""}</p>
      <p class="reach">{story.reach()}</p>
    }
    <footer>
      <button class="small" aria-pressed={is_hunted} on.click={on.hunt()}>"Hunt it"</button>
      if diary.story?.culprit() is some(id) {
        <button class="small" on.click={on.follow(id)}>"Follow the cause"</button>
      }
    </footer>
  </section>
}

type Scale = Int where it > 0

view Gauge(label: Str, amount: Size, most: Scale) {
  <div class="gauge">
    <dt>{label}</dt>
    <dd class="bar" aria-hidden="true"><span style.width="{amount * 100 / most}%"></span></dd>
    <dd class="amount">{amount.with_commas()}</dd>
  </div>
}
