@import "stet/look";

@palette { color: #f07a18; gray: warm }

:root {
  --night: #15101f;
  --panel: #221a33;
  --ink: #0e1440;
  --cream: #f8edd3;
  --gold: #f7bb3c;
  --scarlet: #ff3355;
  --font-heading: Georgia, "Times New Roman", serif;
}

body { background: var(--night) }

main {
  display: grid;
  grid-template: auto auto minmax(0, 1fr) auto / minmax(0, 1fr);
  height: 100dvh;
  color: var(--cream);
  background: var(--night);
}

main > header {
  display: flex;
  align-items: center;
  gap: 0.25rem 2rem;
  padding: 0.6rem 1.5rem;
}

h1 { margin: 0 auto 0 0; font-size: 1.7rem }
h2, h3 { font-family: var(--font-heading) }
h1 em { color: var(--gold); font-weight: 400 }

/* It has room for a long reason, so that the cloth doesn't move when a wish changes. */
.wishes { display: flex; gap: 0.75rem; min-height: 3.1rem; margin: 0; padding: 0 1.5rem }
.wishes h2 { display: grid; flex: none; align-content: center; margin: 0; min-width: 4.5rem; font-size: 1.1rem; line-height: 1.2 }
.wishes h2 small { color: var(--gold); font: 700 0.85rem var(--font-sans) }
.wishes p { align-self: center; margin: 0; font: italic 1.1rem var(--font-heading) }

.wishes .wish {
  position: relative;
  display: flex;
  flex: 1;
  align-items: center;
  justify-content: start;
  gap: 0.1rem 0.6rem;
  min-width: 0;
  max-width: 34rem;
  padding: 0.25rem 0.7rem;
  border-radius: 4px;
  color: var(--ink);
  background: repeating-linear-gradient(#0e144009 0 1px, #0000 1px 3px), var(--label, var(--cream));
  font: 0.92rem/1.1 var(--font-heading);
  text-align: start;
  white-space: normal;
}

.wish[aria-pressed=true] { --label: var(--gold) }
.wish::before { content: ""; position: absolute; inset: 2px; border: 1.5px dashed #bd3d18; border-radius: 3px }
.wish b { display: flex; flex: none; align-items: center; gap: 0.25em; font-size: 1.15em }
.wish i { font-size-adjust: ch-width 0.5 }
.wish .swatch { width: 1.2em; height: 1.2em }

.wish small {
  position: absolute;
  z-index: 1;
  top: 100%;
  padding: 0.1rem 0.3rem;
  border-radius: 0 0 4px 4px;
  color: #fff;
  background: #bd3d18;
  font: 600 0.85em var(--font-sans);
}

.stage { position: relative; background: radial-gradient(closest-side, #3a2542, var(--night) 150%) }
.stage > canvas { display: block; width: 100%; height: 100%; touch-action: none; user-select: none }

.slate { position: absolute; inset: auto 7.75rem 0.5rem; display: grid; justify-items: center; gap: 2px; pointer-events: none }
.slate p { margin: 0; padding: 0.3em 0.6em; border-radius: 4px; color: #fff; background: var(--ink); font: italic 1.15rem/1.15 var(--font-heading) }
.slate .clash { background: #a3122f }

.legend {
  position: absolute;
  top: 1.25rem;
  left: 50%;
  display: flex;
  align-items: center;
  gap: 0.4rem;
  padding: 0.25rem;
  border-radius: 1.2rem;
  background: var(--ink);
  font: italic 0.95rem var(--font-heading);
  white-space: nowrap;
  translate: -50%;
  pointer-events: none;
}

.legend span { padding: 0.15rem 0.6rem; border: 2px solid; border-radius: 1rem; color: #fff }
.legend .dashed { border-style: dashed; color: #5fe0ff }
.legend button { border-radius: 1rem; pointer-events: auto }

.stage .signpost {
  position: absolute;
  display: flex;
  align-items: center;
  justify-content: center;
  gap: 2px;
  width: 66px;
  height: 40px;
  border: 3px solid #fff;
  border-radius: 20px;
  color: #fff;
  background: var(--ink);
  font: bold 16px var(--font-heading);
  translate: -50% -50%;
}

.signpost span { display: flex }

.can-grab { cursor: grab }
.grabbing { cursor: grabbing }

main > footer {
  display: flex;
  align-items: center;
  gap: 0.25rem 2rem;
  padding: 0.6rem 1.5rem;
  border-top: 2px dashed #ff335566;
}

.controls { display: flex; flex: 1.3; align-items: center; gap: 0.75rem }
.controls .primary { min-width: 6.5rem; min-height: 2.9rem; font: bold 1.15rem var(--font-heading) }
.hint { flex: 1; margin: 0; color: var(--gold); font: italic 1.15rem/1.2 var(--font-heading); text-align: end }

.tally { display: flex; gap: 1.5rem; margin: 0 }
.tally div { display: flex; flex-direction: row-reverse; align-items: baseline; gap: 0.35rem }
.tally dt { color: #c9b9a6; font-size: 0.85rem; font-weight: 400; white-space: nowrap }
.tally dd { margin: 0; color: var(--gold); font-size: 1.15rem; font-weight: 700; font-variant-numeric: tabular-nums }

.gossip { flex: 1; margin: 0; font: 1.1rem/1.25 var(--font-heading) }
.gossip span { animation: appear 0.5s }
.gossip b { margin-inline-end: 0.25rem; padding: 0.1rem 0.4rem; border-radius: 4px; background: var(--cream); color: var(--ink) }

@keyframes appear { from { opacity: 0 } }

.tools { display: flex; gap: 0.25rem }
.swatch { flex: none; width: 2rem; height: 2rem }

dialog { border: 2px dashed #ff335599; background: var(--panel); color: var(--cream) }

dialog.book { width: min(60rem, 100vw - 1.5rem); max-width: none }
.book > header { display: flex; align-items: center; justify-content: space-between }
.book h2 { margin: 0; font-size: 1.5rem }
.book ul { display: grid; grid-template-columns: repeat(auto-fill, minmax(17rem, 1fr)); gap: 0.15rem 0.4rem; padding: 0 }
.book li { margin: 0; list-style: none }
.book li button { display: flex; align-items: center; justify-content: start; gap: 2px; width: 100%; height: 100%; padding: 0.3rem; border-radius: 6px; text-align: start; white-space: normal }
.book li button:hover { background: #ffffff14 }
.book li [aria-pressed=true] { box-shadow: inset 0 0 0 2px #fff }
.book li span { display: grid; margin-inline-start: 0.5rem; line-height: 1.25 }
.book li b::first-letter { text-transform: uppercase }
.book li:not(.found) .swatch { filter: grayscale(1); opacity: 0.45 }
.book .shortcuts { max-width: 24rem }
.book .found small { color: var(--gold) }

.home {
  position: absolute;
  inset: 0.75rem 0.75rem auto auto;
  width: 20rem;
  max-height: calc(100% - 4rem);
  overflow: auto;
  padding: 0.75rem 1rem;
  border: 2px dashed #ff335599;
  border-radius: 10px;
  background: var(--panel);
  box-shadow: 0 0.5rem 2rem #000a;
}

.home.on-left { inset: 0.75rem auto auto 0.75rem }
.home header { display: flex; align-items: center; gap: 0.6rem }
.home h2 { flex: 1; margin: 0; font-size: 1.2rem }
.home ul { margin: 0.5rem 0; padding: 0; list-style: none }
.home p { margin: 0.25rem 0; color: var(--gold) }
.home .wished { padding: 0.25rem 0.5rem; border: 3px double var(--gold); border-radius: 4px; font-style: italic }
.friends { display: flex; flex-wrap: wrap; gap: 0.4rem }
.friends button { display: grid; justify-items: center; gap: 0; font-size: 0.8rem }

@media (width < 62rem) {
  main > header, main > footer { flex-wrap: wrap; gap: 0.2rem 0.5rem; padding: 0.5rem 0.75rem }
  h1 { flex: 1; font-size: clamp(1rem, 4.2vw, 1.5rem); line-height: 1.1 }
  .tally { order: 1; justify-content: space-between; gap: 0; width: 100% }
  .tally dt { font-size: 0.72rem }
  .tally dd { font-size: 0.9rem }
  .tally div { gap: 0.2rem }
  .wishes { gap: 0.25rem; min-height: 3.7rem; padding: 0 0.5rem }
  .slate { left: 0.5rem; justify-items: start }
  .slate p { font-size: 0.85rem }
  .wishes h2 { min-width: 0; font-size: 0.9rem }
  .wishes h2 small { font-size: 0.72rem }
  .wishes .wish { flex-direction: column; padding: 0.3rem; font-size: 0.8rem; text-align: center }

  /* These have room for their longest lines, so that the stage doesn't jump when they change. */
  .gossip { flex: 0 0 100%; height: 2.6em; font-size: 0.95rem }
  .controls { gap: 0.25rem; height: 3.4rem }
  .hint { font-size: 0.92rem; text-align: start }
  .controls .primary { min-width: 5.5rem }
}

@media (width < 36rem) {
  .wishes { min-height: 5.2rem }
  .wishes h2 { width: 2.9rem; text-align: center }
  .wishes .wish { font-size: min(0.78rem, 3.2vw); line-height: 1.05 }
}

/* In these windows, the rows above would leave the cloth less than half the height. */
@media (height < 30rem), (32rem <= width < 62rem) and (height < 33rem), (32rem <= width < 36rem) and (height < 36rem) {
  main > header, main > footer { flex-wrap: nowrap; padding-block: 0.2rem }
  .tally { order: 0; gap: 0.75rem; width: auto }
  .gossip { flex: 1 }

  /* A phone on its side has width to spare, so the wishes go down the left. */
  @media (width >= 32rem) {
    main { grid-template: auto minmax(0, 1fr) auto / 10rem minmax(0, 1fr) }
    main > header, main > footer { grid-column: 1 / -1 }
    .wishes { flex-direction: column; gap: 0.2rem; padding: 0 0.3rem 0.2rem; overflow-y: auto }
    .wishes h2 { display: flex; align-items: baseline; justify-content: space-between; width: auto }
    .wishes .wish { flex: 1 0 auto; flex-direction: column; padding: 0.3rem; font-size: 0.75rem; text-align: center }
    .wish small { position: static; border-radius: 4px }
  }

  /* A small one needs smaller words, to keep the header and the footer to a row each. */
  @media (32rem <= width < 46rem) {
    main > header, main > footer { padding-inline: 0.5rem }
    h1 { font-size: 1rem }
    .tally { gap: 0.4rem }
    .tally div { flex-direction: column-reverse; align-items: center; gap: 0; line-height: 1.2 }
    .tools button:not(.icon), .controls .ghost { padding-inline: 0.5rem; font-size: 0.85rem }
    .gossip { display: grid; align-content: center; height: 3.4rem; font-size: 0.8rem; line-height: 1.05 }
    .gossip b { padding-block: 0 }
    .controls { flex: 1.9 }
    .hint { font-size: 0.8rem; line-height: 1.05 }
  }
}
