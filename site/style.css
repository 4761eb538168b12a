@import "stet/look";

@palette { color: #d81e3a; gray: warm }

:root {
  --room: #190f18;
  --surface: #261922;
  --raised: #3a2832;
  --line: #463039;
  --label-text: #c2aab2;
  --body-text: #e6d7dc;
  --knob: #c9d5e8;
  --amber: #ffc968;
  --solved: #52e0a0;
  --syrup: #f0384f;
  --font-heading: "Iowan Old Style", "Palatino Linotype", Palatino, Georgia, serif;
}

body { background: var(--room) }

/* The picture's size is worked out here, and the rest of the page follows from it.

   A finger on the picture doesn't scroll the page. So the picture always fits the window's height,
   and leaves 3rem to swipe on, either above or below it or else at each side. Within that, it takes
   the room that's offered, which on a wide screen is what the panel and the header leave. */
.lab {
  --picture-ratio: calc(520 / 372);
  --panel-width: 21rem;
  --beside-panel: calc(100vw - var(--panel-width) - 3rem);
  --least-column: min(var(--beside-panel), 30rem);
  --offered: clamp(var(--least-column), (100dvh - 8rem) * var(--picture-ratio), var(--beside-panel));
  --with-room-above: calc((100svh - 6rem) * var(--picture-ratio));
  --with-room-beside: min(100vw - 6rem, (100svh - 2rem) * var(--picture-ratio));
  --picture-width: min(var(--offered), max(var(--with-room-above), var(--with-room-beside)));
  width: calc(max(var(--picture-width), var(--least-column)) + var(--panel-width) + 1rem);
  min-height: 100dvh;
  margin-inline: auto;
  background: var(--room);
}

.lab > header { display: flex; align-items: center; gap: 0.5rem; min-height: 3.75rem }
h1 { margin: 0 auto 0 0; white-space: nowrap; font-size: 1.5rem; font-weight: 600; color: var(--amber) }

.bench {
  display: grid;
  grid-template-columns: minmax(0, 1fr) var(--panel-width);
  gap: 1rem;
  align-items: start;
}

canvas {
  display: block;
  width: 100%;
  aspect-ratio: var(--picture-ratio);
  border-radius: 0.9rem;
  touch-action: none;
  user-select: none;
}

.stage { position: relative; width: var(--picture-width); margin-inline: auto }

.toolbar { position: absolute; inset: 0.6rem auto auto 0.6rem; display: flex; gap: 0.4rem }
.toolbar button { border: 1px solid var(--line); background: rgb(25 15 24 / 0.7) }
.toolbar [aria-pressed=true] { border-color: var(--amber); color: var(--amber) }

canvas.pressable { cursor: pointer }
canvas.slidable { cursor: ew-resize }
canvas.movable { cursor: move }
canvas.drawable { cursor: crosshair }

/* The designer's panel can be taller than the window, so the picture stays in view beside it. */
.easel { position: sticky; top: 0.6rem }
.bench:has(.easel) { padding-bottom: 2.5rem }

.panel { display: grid; gap: 0.65rem }

.panel > section {
  display: grid;
  gap: 0.55rem;
  padding: 0.8rem 0.95rem;
  border: 1px solid var(--line);
  border-radius: 0.9rem;
  background: var(--surface);
}

.actions { display: flex; flex-wrap: wrap; gap: 0.4rem }
.actions button { flex: auto; min-width: 2.75rem; height: 2.9rem; padding-inline: 0.3rem; font-size: 1.05rem }
.actions button:not(.primary) { background: var(--raised); font-size: 0.95rem }
.actions button:not(.primary):hover:not([aria-disabled=true]) { background: var(--line) }
.tap { display: contents }
.actions .inject { flex-grow: 2.5 }
.inject { touch-action: none; user-select: none; -webkit-user-select: none }
.inject.pumping { box-shadow: 0 0 1.1rem var(--syrup) }

.slider { display: grid; grid-template-columns: 5.6rem 1fr 4.2rem; align-items: center; gap: 0.4rem }
.slider input:is(:disabled, [aria-disabled=true]) { opacity: 0.4 }
.slider > * { grid-area: auto }

/* A slider has no fill, since a paddle's rests in the middle. */
.slider input {
  appearance: none;
  width: 100%;
  min-width: 0;
  height: 1.4rem;
  background:
    linear-gradient(#8a7580 0 0) center / 2px 0.7rem no-repeat,
    linear-gradient(#5a434e 0 0) center / 100% 4px no-repeat;
}

.slider input::-webkit-slider-runnable-track { height: 1.4rem; background: none }
.slider input::-moz-range-track, .slider input::-moz-range-progress { background: none }
.slider input::-moz-range-thumb { width: 1.1rem; height: 1.1rem; border: 0; border-radius: 50%; background: var(--knob) }

.slider input::-webkit-slider-thumb {
  appearance: none;
  width: 1.1rem;
  height: 1.1rem;
  margin-top: 0.15rem;
  border: 0;
  border-radius: 50%;
  background: var(--knob);
  box-shadow: none;
}

.setting { text-align: end; font-weight: 400; font-variant-numeric: tabular-nums; color: var(--muted-foreground) }

/* A heading is the title of a dialog or of the card, unless it labels one of the panel's other
   sections. A label is in capitals, but not the note or the button beside it. */
h2 { font: 600 1.25rem var(--font-heading); letter-spacing: 0; color: var(--amber) }
.panel h2 { margin: 0; display: flex; align-items: baseline; justify-content: space-between }

.panel > :not(.brief) h2 {
  font: 600 0.72rem var(--font-sans);
  letter-spacing: 0.08em;
  text-transform: uppercase;
  color: var(--label-text);
}

.panel h2 > * { letter-spacing: 0; text-transform: none }
.panel h2 span { font-weight: 400; font-size: 0.8rem }

.account + .account { margin-top: 0.35rem }
.account { display: grid; gap: 0.3rem; --tone: var(--syrup) }
.account.glitter { --tone: var(--amber) }
.account p { display: flex; justify-content: space-between; font-size: 0.85rem; color: var(--label-text) }
.account b { color: #fff; font-variant-numeric: tabular-nums }
.account .erupted b { color: var(--tone) }

.bar { display: flex; height: 0.45rem; overflow: hidden; border-radius: 1rem; background: var(--raised) }
.bar .inside { background: #e9dfe4 }
.bar .erupted { background: var(--tone) }

.reading { display: grid; grid-template-columns: 4rem 1fr 2rem; align-items: center; line-height: 1 }
.reading b { text-align: end; font-variant-numeric: tabular-nums }
.reading .bar div { background: #a8919b; transition: width 0.2s linear }
.growing h2 + .reading .bar div { background: var(--syrup) }

.caption { padding: 0.7rem 0.5rem 0; text-align: center; font-size: 1rem; color: #d9c6cc }
.caption strong { color: var(--amber) }

[role=tablist] { min-width: 0; flex-wrap: wrap; justify-content: end; row-gap: 0; border: 0; box-shadow: none }
[role=tab] { flex: none }
.shared { min-width: 1rem; max-width: 10rem; overflow: hidden; text-overflow: ellipsis; white-space: nowrap }
.solved { position: relative; display: inline-flex; color: var(--solved) }

.brief header { display: flex; align-items: center; justify-content: space-between; margin-block: -0.2rem }
.brief header h2 { color: #fff }
.brief header button { margin-inline-end: -0.45rem }
.brief > p { min-height: 3lh; color: var(--body-text) }
.brief :is(h2, p) { overflow-wrap: anywhere }
.question { display: block; max-height: 12lh; overflow-y: auto; white-space: pre-wrap }
.question:not(:empty) { margin-bottom: 0.3rem }
.brief footer { display: flex; gap: 0.5rem }
.brief footer > button { flex: 1 }
.panel :is(footer, h2) button:not(.primary) { background: var(--raised) }
.panel :is(footer, h2) button:not(.primary):hover { background: var(--line) }
.brief strong { color: var(--solved) }
.panel > .reached { border-color: var(--solved) }
.panel > .out_of_reach { border-color: var(--amber) }
.out_of_reach header button { color: var(--amber) }

.goal { display: flex; align-items: center; gap: 0.7rem; min-height: 2rem; font-size: 0.85rem; color: var(--label-text) }
.goal > div { flex: 1; display: grid; gap: 0.2rem }
.goal .bar div { background: #4fb8ff }
.reached .goal .bar div { background: var(--solved) }
.goal button { border: 0; background: var(--solved); color: #0c2b1e }

.brief .segmented { display: flex; width: 100%; background: var(--room) }
.brief .segmented button { flex: 1 1 auto; padding-inline: 0.4rem }
.brief .segmented [aria-pressed=true] { background: var(--line) }

.form { position: relative; font-size: 0.85rem }
.form h2 { align-items: center }
.form label { gap: 0.2rem; font-weight: 400; font-size: inherit; color: var(--label-text) }
.form :is(.input, .title, textarea) { border-color: var(--line); background: var(--room); color: #fff }
.form .title { font: 600 1.15rem var(--font-heading) }
.form textarea { height: 4.8rem; field-sizing: fixed; resize: none }
.form .input { min-width: 0; padding-inline: 0.45rem; gap: 0.15rem; color: var(--muted-foreground) }
.form .input input { width: 100%; min-width: 0; padding: 0; appearance: textfield; font-variant-numeric: tabular-nums; color: #fff }
.form .input input::-webkit-inner-spin-button { display: none }
.fields { display: grid; grid-auto-flow: column; grid-auto-columns: minmax(0, 1fr); gap: 0.5rem }
.form label:has([type=checkbox]) { gap: 0.4rem; color: var(--body-text) }
.locks { display: flex; align-items: center; justify-content: space-between; color: var(--label-text) }
.layer { display: grid; grid-template-columns: 1.6rem repeat(3, minmax(0, 1fr)) 1.75rem; align-items: center; gap: 0.3rem; color: var(--label-text) }
.layer + .layer { margin-top: -0.3rem }
.layer .grip { width: 1.5rem; height: 1.5rem; min-height: 0; padding: 0; border: 0; border-radius: 50%; background: #1c7a5f; color: #fff }

/* A reason takes no room. It can come as a press takes the focus, and mustn't move what's pressed. */
.panel .refusal {
  position: absolute;
  z-index: 1;
  inset: calc(100% - 0.5rem) 0.5rem auto;
  min-height: 0;
  margin: 0;
  padding: 0.3rem 0.6rem;
  border-radius: 0.5rem;
  background: var(--amber);
  color: var(--room);
  line-height: 1.3;
  pointer-events: none;
}

.brief .refusal { inset: 0.55rem 0.95rem auto auto; padding-block: 0.15rem; font-size: 0.8rem }

.help { width: min(50rem, 100vw - 1.5rem); max-width: none; border: 1px solid var(--line); background: var(--surface) }
.help header { display: flex; align-items: center; justify-content: space-between }
.help h2 { margin: 0; font-size: 1.4rem }
.help-columns { display: grid; grid-template-columns: repeat(auto-fit, minmax(17rem, 1fr)); gap: 1.2rem 2.2rem; align-items: start }

.address, dialog.confirm { border: 1px solid var(--line); background: var(--surface); overflow-wrap: anywhere }
.confirm-buttons button:not(.danger) { background: var(--raised) }
.address > * + * { margin-top: 0.7rem }
.address textarea { width: 100%; max-height: 40dvh; word-break: break-all; resize: none }

.link-notice {
  display: flex;
  align-items: center;
  justify-content: space-between;
  gap: 0.5rem;
  margin-bottom: 0.65rem;
  padding: 0.5rem 0.5rem 0.5rem 0.95rem;
  border: 1px solid var(--amber);
  border-radius: 0.9rem;
  background: var(--surface);
}

.link-notice p { margin: 0 }
.link-notice strong { color: var(--amber) }

.toast { border: 1px solid var(--amber); background: var(--surface) }
.toast[data-kind=success] { border-color: var(--solved) }

/* On a small picture the toolbar keeps to the margin, or it would cover a flag near the left side. */
@media (max-width: 64rem) {
  .toolbar { inset: 0.25rem auto auto 0.25rem; flex-direction: column; gap: 0.2rem }
  .toolbar button { width: 1.75rem; min-width: 0; padding: 0 }
  .toolbar span { position: absolute; width: 1px; overflow: hidden; clip-path: inset(50%); white-space: nowrap }
}

@media (max-width: 52rem) {
  .lab { --offered: 100%; width: auto; padding: 0 0.6rem 1rem }
  h1 { font-size: 1.1rem }
  .caption { min-height: 3.3rem; font-size: 0.875rem }
  .lab > header { flex-wrap: wrap; gap: 0; padding-block: 0.5rem }
  [role=tablist] { order: 1; width: 100%; justify-content: space-between; gap: 0 0.55rem }
  [role=tab] { font-size: 0.8rem }
  .bench { grid-template-columns: minmax(0, 1fr); gap: 0.6rem }
  .panel { display: contents }
  .brief { order: -1 }
  .easel { position: relative; top: 0 }
}

/* On a phone the tabs take two even rows. */
@media (max-width: 32rem) {
  [role=tablist] { display: grid; grid-template-columns: repeat(5, minmax(max-content, 1fr)); gap: 0 }
  [role=tab] { justify-content: center; gap: 0.1rem; min-height: 2rem; height: 2rem }
  .solved svg { width: 0.8rem }
  .shared { max-width: 16vw }
}
