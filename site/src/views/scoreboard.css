.scoreboard { display: flex; flex-direction: column; gap: 0.6rem; min-width: 0 }
header { display: flex; flex-wrap: wrap; align-items: center; gap: 0.5rem 0.8rem }

.clock {
  min-width: 5.8em;
  padding: 0.1rem 0.6rem;
  border: 1px solid #3d1512;
  border-radius: 6px;
  background: #080303;
  color: #ff6a55;
  font: 700 clamp(1.1rem, 3vw, 1.5rem) / 1.4 var(--typed);
  text-align: right;
  text-shadow: 0 0 12px #ff3b22;
}

.progress, .reason, dt { color: var(--muted-foreground); font-size: 0.875rem }
.headline { font-size: 1.75rem; overflow-wrap: anywhere }

h3 { margin-bottom: -0.45rem; font-size: 1rem; line-height: 1.2 }
.tallies, .seats { display: grid; grid-template-columns: repeat(3, minmax(0, 1fr)); grid-auto-flow: column; grid-auto-columns: minmax(0, 1fr); gap: 0.8rem; margin: 0 }
.tallies div, .seats div { display: grid; align-content: space-between; padding-top: 0.25rem; border-top: 2px solid var(--tone, #6b5550) }
.reason, dt { overflow-wrap: anywhere }
dd { margin: 0; color: var(--tone, inherit); font: 700 clamp(1rem, 1.8vw, 1.4rem) var(--typed) }

.race { flex: 1; font-weight: 600 }
figure { margin: 0 }
.paper { padding: 0.5rem 0.5rem 0.2rem; border-radius: 2px; background: var(--paper); box-shadow: 0 8px 24px #0009 }

/* The caption is also the chart's key. */
figcaption { margin-top: 0.45rem; font-size: 0.85rem }
figcaption p { display: flex; align-items: center; gap: 0.5rem }
figcaption p::before { content: ""; flex: none; width: 1.1rem }
.possible { color: var(--foreground) }
.possible::before { height: 0.8rem; background: linear-gradient(#eaaa66 50%, #759fc2 50%) }
.share::before { height: 0.8rem; background: linear-gradient(var(--ink), var(--ink)) center / 100% 2px no-repeat var(--paper) }
