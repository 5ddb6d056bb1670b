.line {
  display: grid;
  grid-template-columns: repeat(auto-fill, minmax(min(17.5rem, 100%), 1fr));
  gap: 1.5rem;
  margin: 0 -0.5rem;
  padding: 1rem 0.5rem;
  overflow-x: clip;
  outline: none;
  list-style: none;
}

li { position: relative; margin: 0; padding-top: 0.9rem; --tilt: -0.7deg }
li:nth-child(even) { --tilt: 0.9deg }

/* These are the cord, which runs the width of the room, and a peg. */
li::before { content: ""; position: absolute; inset: 0 -100vw auto; height: 3px; background: repeating-linear-gradient(60deg, #a98468 0 3px, #5c4030 3px 5px) }

.peg {
  position: absolute;
  top: -0.9rem;
  left: calc(50% - 0.4rem);
  width: 0.8rem;
  height: 2.9rem;
  border-radius: 2px;
  background: linear-gradient(transparent 32%, #777 32% 39%, transparent 39%), linear-gradient(90deg, #d9a766, #a06f37);
  box-shadow: 1px 2px 3px #0008;
}

.print, .vacancy { rotate: var(--tilt); transform-origin: top center }

.print {
  display: grid;
  grid-template-columns: minmax(0, 1fr);
  gap: 0.4rem;
  padding: 1.1rem 0.8rem 0.7rem;
  background: var(--paper);
  color: var(--ink);
  box-shadow: inset 0 0 36px #a0501e2e, 0 12px 24px #000a;
}

.print.in-tray { outline: 2px solid #ff6a55; outline-offset: 3px }

@media (prefers-reduced-motion: no-preference) {
  .print { animation: sway 1.6s ease-out }
}

@keyframes sway {
  0% { rotate: 4deg }
  35% { rotate: -2.5deg }
  70% { rotate: 1.5deg }
}

figure { margin: 0 }
canvas { display: block; width: 100% }
figcaption { margin: 0; color: inherit; font: 700 0.7rem var(--typed); text-align: right }

input { padding: 0; border: 0; border-bottom: 1px dashed #2c211c55; border-radius: 0; background: none; box-shadow: none; color: inherit; font: italic 1.25rem var(--font-heading) }

/* Each candidate has a column, under their name. */
.figures { display: grid; grid-template-columns: auto 1fr 1fr; gap: 0 0.5rem; font-size: 0.8rem }
.candidate { align-self: end; color: var(--print-tone); font-size: 0.7rem; font-weight: 700; line-height: 1.2; text-align: right; overflow-wrap: anywhere }
.candidate.amber { grid-column: 2 }
dl, dl div { display: grid; grid-column: 1 / -1; grid-template-columns: subgrid; align-items: baseline; gap: 0 0.5rem; margin: 0; font-size: inherit }
dt { color: inherit; font-size: inherit }
dd { margin: 0; color: var(--print-tone); font-family: var(--typed); text-align: right; white-space: nowrap }

/* This figure is neither candidate's, so it stays out of their columns. */
.changes { display: flex }
.changes dd { color: inherit }

.final { margin-top: 0.2rem; padding-top: 0.2rem; border-top: 1px solid; font-size: 0.9rem }
.final * { font-weight: 700 }

footer { display: flex; justify-content: space-between }
footer button { background: #2c211c17; color: inherit }
footer button:hover { background: #2c211c30 }

.vacancy { width: 100%; height: 100%; min-height: 9rem; border: 1px dashed #7a4a3f; color: #cdb3ab; font: italic 1.1rem var(--font-heading); text-align: center }
.vacancy:hover { background: #ff6a5514 }
