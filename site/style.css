@import "stet/look";

@palette { color: #d8432e; gray: warm }

:root {
  --font-heading: "Iowan Old Style", "Palatino Linotype", Georgia, "Liberation Serif", serif;
  --typed: ui-monospace, Menlo, Consolas, "Liberation Mono", monospace;
  --paper: #f3e9d8;
  --ink: #2c211c;
  --radius: 6px;
}

/* Under a safelight there are no grays. */
:root, .room {
  --background: light-dark(#fff, #130908);
  --card: light-dark(#fff, #1e0f0d);
  --popover: light-dark(#fff, #2a1512);
  --muted: light-dark(#f4f0ee, #2a1512);
  --secondary: light-dark(#f4f0ee, #3a1d19);
  --accent: light-dark(#f4f0ee, #3a1d19);
  --border: light-dark(#ddd, #38201b);
}

:root:has(:modal) { overflow: hidden }
dialog.confirm { overflow-wrap: anywhere }

/* Each side has a tone for the dark room, and a deeper one for paper. */
.amber { --tone: #f7a93b; --print-tone: #9c4a00 }
.cyan { --tone: #62bdf0; --print-tone: #0d5490 }

/* The only light is the red safelight above the bench. */
body {
  min-height: 100dvh;
  background: radial-gradient(70rem 38rem at 28% -6rem, #5c140d, transparent) no-repeat #130908;
}

.room { max-width: 84rem; margin: 0 auto; padding: 1rem clamp(0.75rem, 2.5vw, 2rem) 4rem; background: none }
.room > main { display: grid; grid-template-columns: minmax(0, 1fr); gap: 1.25rem }

h1, h2, h3 { margin: 0; font-family: var(--font-heading); font-weight: 500; letter-spacing: 0 }
p { margin: 0 }

.masthead, .section-head {
  display: flex;
  flex-wrap: wrap;
  align-items: center;
  justify-content: space-between;
  gap: 0.5rem 1.5rem;
  margin-bottom: 0.75rem;
}

.masthead h1 { font-size: 1.9rem; text-shadow: 0 0 24px #ff4a2e88 }
.masthead p, .section-head p { margin: 0; color: #cdb3ab; font-size: 0.9rem }
.section-head hgroup { display: flex; flex-flow: row wrap; align-items: baseline; gap: 0 1rem }
.section-head h2 { font-size: 1.35rem }

.bench { display: grid; grid-template-columns: minmax(0, 4fr) minmax(0, 3fr); gap: 1rem 2rem; --gap: 0.6rem }

@media (max-width: 56rem) {
  .bench { grid-template-columns: minmax(0, 1fr) }
}
