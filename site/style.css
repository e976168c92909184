@import "stet/look";
@palette { color: #4fc3d9 }

:root {
  --font-size: 14px;
  --font-heading: "Iowan Old Style", Palatino, Georgia, serif;
  --edge: clamp(12px, 2vw, 28px);
  --inset-size: clamp(128px, min(19vw, 32vh), 340px);
  --soft: #9db8cc;
}

html, body { height: 100%; overflow: hidden; background: #02040c; }
main { color: #e4f1f8; }

.sea { position: fixed; inset: 0; width: 100%; height: 100%; touch-action: none; cursor: grab; }
.sea:active { cursor: grabbing; }
.alert { position: fixed; top: 40%; left: 50%; translate: -50%; }

/* The words lie over the water, and let the pointer through to it. They share a row, so they wrap when it's short of room. */
.panels { position: fixed; inset: auto var(--edge) var(--edge); display: flex; justify-content: space-between; align-items: end; gap: 14px; pointer-events: none; }
.title, .diary, .inset { user-select: none; position: relative; margin: 0; text-shadow: 0 0 3px #02040c, 0 0 10px #02040c; }

/* What hides the water stops a press. */
.diary, .inset canvas, .causes { pointer-events: auto; touch-action: none; }

.title::before, .inset figcaption::before { content: ""; position: absolute; inset: -14px; z-index: -1; background: #02040cb8; filter: blur(18px); }

.title { display: grid; gap: 6px; max-width: 25rem; }
.title h1 { margin: 0; font-size: 1.8rem; font-weight: 400; line-height: 1.1; }
.title p { margin: 0; color: var(--soft); }

.counts { display: flex; flex-wrap: wrap; gap: 0 14px; margin: 0; padding: 0; list-style: none; color: var(--soft); white-space: nowrap; font-variant-numeric: tabular-nums; }
.counts li { margin: 0; }
.counts b { color: #e4f1f8; font-weight: 600; }
.counts li::before { content: ""; display: inline-block; width: 9px; height: 9px; margin-right: 6px; border-radius: 50%; box-sizing: border-box; }
.matched::before { background: #56cdf2; }
.too-dark::before { background: #14020f; border: 1.5px solid #d63a9c; }
.too-bright::before { background: #ffc25c; box-shadow: 0 0 6px #ff9d2e; }

.diary { display: grid; gap: 6px; width: 21rem; padding: 12px 16px; border: 1px solid #1c3550; border-radius: 12px; background: #030a18dd; font-variant-numeric: tabular-nums; }
.diary h2 { margin: 0; font: 1.2rem/1.4 var(--font-heading); }
.diary dl { display: block; margin: 0; --bar: #56cdf2; }
.diary dl.energy { --bar: #b6dc7a; }
.diary p { margin: 0; color: var(--soft); }
.diary .verdict { color: #e4f1f8; }

/* The trail's lines keep their room as they come and go, so the card holds still. */
.diary .origin { min-height: 2lh; color: #e4f1f8; }
.diary footer { display: flex; justify-content: space-between; align-items: center; gap: 6px; height: 28px; margin: 2px 0 0; }
.diary footer button { flex: none; height: 28px; min-height: 0; padding: 0 8px; border-color: #3b6088; background: #12304f; color: #e4f1f8; font: inherit; }
.diary footer button[aria-pressed=true] { border-color: #9af0a4; background: #9af0a4; color: #02040c; }
.gauge { display: grid; grid-template-columns: 4.4rem 1fr 3rem; align-items: center; gap: 8px; }
.gauge dt, .gauge dd { margin: 0; font-weight: 400; }
.gauge dt { color: var(--soft); }
.gauge .amount { text-align: right; }
.gauge .bar { height: 5px; border-radius: 3px; background: #ffffff18; }
.gauge .bar span { display: block; height: 100%; border-radius: 3px; background: var(--bar); transition: width 250ms linear; }

.inset { display: flex; flex-direction: row-reverse; align-items: end; gap: 14px; }
.inset canvas { flex: none; width: var(--inset-size); height: var(--inset-size); max-width: none; border-radius: 50%; box-shadow: 0 0 0 1.5px #86e89199, 0 0 0 6px #02040ccc, 0 0 40px 10px #02040c; }
.inset figcaption { position: relative; color: var(--soft); font-size: var(--font-size); text-align: right; }
.inset h2 { margin: 0; color: #e4f1f8; font: 1.2rem/1.4 var(--font-heading); }
.inset p { margin: 0; }
.inset .doing { color: #9af0a4; }
.inset .counts { flex-direction: column; }

/* The table of causes sits over the inset, unless there's room for it in the sky. */
.beside { display: flex; flex-direction: column; gap: 10px; }
.causes { position: relative; z-index: 1; align-self: end; padding: 4px 8px; border: 1px solid #1c3550; border-radius: 10px; background: #030a18dd; font-size: 12px; line-height: 1.25; font-variant-numeric: tabular-nums; white-space: nowrap; user-select: none; }
.causes :is(table, th, td) { height: auto; margin: 0; padding: 0; border: 0; font: inherit; }
.causes :is(th, td):not(:first-child) { padding-left: 0.5em; text-align: right; }
.causes th, .causes p { margin: 0; color: var(--soft); }

/* The clearing is the part of the window that no panel covers, where the view keeps a followed squid and its trail.
   Each side stops short of one panel, in the order top, right, bottom and left. A size is how far that panel reaches
   from the window's edge, plus a gap. The sizes are fixed, so the view holds still as the panels' words change. */
.clearing {
  --no-panel: 6px;
  --controls-height: 56px;
  --card-width: 376px;
  --small-card-width: 270px;
  --table-width: 240px;
  --caption-height: 200px;
  --inset-height: calc(var(--inset-size) + 70px);
  --without-trails: var(--controls-height) var(--no-panel) var(--inset-height) var(--card-width);
  --with-trails: var(--controls-height) var(--table-width) var(--caption-height) var(--small-card-width);

  position: fixed;
  inset: var(--without-trails);
  pointer-events: none;
}
.clearing.with-trails { inset: var(--with-trails); }

.hint { position: fixed; top: 17.5%; left: 50%; translate: -50%; margin: 0; padding: 3px 14px; border-radius: 1rem; background: #02040c88; white-space: nowrap; pointer-events: none; }

.tools { position: fixed; top: 6px; right: 10px; max-width: calc(100vw - 20px); display: flex; align-items: center; gap: 2px; padding: 0 4px; border-radius: 10px; background: #030a1899; }
.tools button { flex: none; color: #c5d9e8; }
.tools button:is(:hover, [aria-pressed=true]) { background: #ffffff1c; }
.tools .trails { position: fixed; top: 6px; left: 10px; border-radius: 10px; background: #030a1899; }
.tools .trails:is(:hover, [aria-pressed=true]) { background: #1c3550; }
.tools .moon { min-width: 0; display: flex; align-items: center; gap: 8px; margin: 0 8px; color: #c5d9e8; }
.tools .moon input { width: 6.5rem; min-width: 0; }

dialog { background: #061226; border-color: #1c3550; color: #e4f1f8; }
dialog h2 { font-size: 1.5rem; font-weight: 400; outline: none; }
dialog p { color: #bcd2e2; }

.toasts { --toasts-inset: 3.5rem 1rem auto auto; }
.toast { background: #061226; border-color: #1c3550; }

/* A large window has the table in the sky, and room for the message while a card is open. */
@media (min-width: 900px) and (min-height: 600px) {
  .causes { position: fixed; top: 56px; left: 10px; padding: 8px 12px; font-size: 14px; line-height: 1.35; }
  .clearing {
    --no-panel: 12px;
    --message-height: 175px;
    --caption-height: 175px;
    --card-and-table-width: 390px;
    --inset-width: calc(var(--inset-size) + 40px);
    --inset-and-caption-width: calc(var(--inset-size) + 240px);
    --without-trails: var(--message-height) var(--inset-width) var(--caption-height) var(--card-width);
    --with-trails: var(--controls-height) var(--inset-and-caption-width) var(--no-panel) var(--card-and-table-width);
  }
}

/* Any other window needs a smaller card once it tells of trails, and the message where the card was. */
@media not ((min-width: 900px) and (min-height: 600px)) {
  .diary:has(.origin) { flex: none; width: 240px; gap: 0; padding: 6px 10px; font-size: 12px; line-height: 1.25; }
  .diary:has(.origin) h2 { font-size: 14px; }
  .diary:has(.origin) :is(dt, dd) { font-size: inherit; line-height: inherit; }
  main:has(.causes) .toasts { --toasts-inset: auto auto var(--edge) var(--edge); max-width: 290px; }

  /* There's no room for the message beside the next squid and its card. */
  main:has(.diary) .toast { display: none; }
}

/* A narrow window has no room for the Trails button in the top row. */
@media (max-width: 460px) {
  .tools .trails { top: 54px; left: auto; right: 10px; }
  .toasts { --toasts-inset: 6.5rem 1rem auto auto; }
}

/* In a narrow window the inset and its caption sit above the title. */
@media (max-width: 860px) and (orientation: portrait) {
  .panels { flex-direction: column-reverse; align-items: stretch; }
  .title { max-width: none; }
  .title h1 { font-size: 1.4rem; }
  .inset .counts, .inset .meals { display: none; }
  .hint { top: 21%; }
  .diary { width: auto; gap: 2px; }
  .diary:has(.origin) { width: auto; }
  .panels:has(.origin), .panels:has(.origin) .beside { gap: 6px; }
  .clearing {
    --trails-button-width: 110px;
    --table-width: 235px;
    --card-and-inset-height: calc(var(--inset-size) + 310px);
    --small-card-and-caption-height: 330px;
    --without-trails: var(--controls-height) var(--trails-button-width) var(--card-and-inset-height) var(--no-panel);
    --with-trails: var(--controls-height) var(--table-width) var(--small-card-and-caption-height) var(--no-panel);
  }
}

/* In a short window the moon is level with the controls, so they part to either side of it. */
@media (max-height: 540px) and (orientation: landscape) {
  .tools .moon { position: fixed; top: 6px; left: 10px; height: 32px; margin: 0; padding: 0 10px; border-radius: 10px; background: inherit; }
  .tools .trails { left: 166px; }
  main:has(.causes) .hint { display: none; }
  .title h1 { font-size: 1.2rem; }
  .title p, .inset .counts, .inset .meals { display: none; }
  .diary { gap: 0; padding-block: 6px; line-height: 1.25; }
  .diary h2 { font-size: 1.1rem; }
  .diary :is(dt, dd) { line-height: inherit; }
  .clearing { --caption-height: 110px; --inset-height: calc(var(--inset-size) + 40px); }
}
