/* If only the rows with tags were tall, a drag would resize them, and its gap would flicker. */
.film { display: grid; grid-template-columns: repeat(auto-fill, minmax(6.3rem, 1fr)); grid-auto-rows: 1fr; gap: 0.4rem 0 }

/* The rows belong to Sortable. Each is a length of film, with sprocket holes along both edges. */
.film > :global(li) {
  --holes: linear-gradient(90deg, transparent 25%, #6b3a2c 25% 75%, transparent 75%);
  display: block;
  margin: 0;
  padding: 11px 3px;
  border: 0;
  border-radius: 0;
  background: var(--holes) 0 3px / 12.5% 5px repeat-x, var(--holes) 0 calc(100% - 3px) / 12.5% 5px repeat-x #050202;
}

/* Sortable fixes a lifted row to the window, and any other position would scroll it away. */
.film > :global(li:not(.lifted)) { position: relative }

/* The frame's time is translucent, which would put it over the handle, to take its presses. */
.film > :global(li > button) { position: absolute; z-index: 1; top: 11px; right: 3px; width: 1.5rem; height: 1.5rem; min-width: 0; min-height: 0; padding: 3px 3px 9px 9px; color: #94786d }

.frame { display: grid; grid-template-rows: auto auto 1fr; height: 100%; padding: 0.2rem 0.35rem; border-radius: 3px; background: #2c1613; font-size: 0.75rem; line-height: 1.3 }
.frame.counted { background: var(--paper); color: var(--ink); transition: background 0.6s }
.frame.latest { box-shadow: 0 0 0 2px #ff5a40, 0 0 14px #ff3b22 }

strong { overflow-wrap: anywhere }
.due { font-family: var(--typed); font-size: 0.7rem; opacity: 0.75 }
.kind { display: flex; align-self: start; align-items: center; gap: 0.3em }

.split { display: flex; height: 4px; margin: 2px 0; background: #3f94d6 }
.split span { background: #ee9424 }
.votes { display: flex; flex-wrap: wrap; justify-content: space-between; column-gap: 1.5ch; font: 700 0.7rem / 1.3 var(--typed) }
.votes span { color: var(--tone) }
.counted .votes span { color: var(--print-tone) }
.split.sealed { background: #6b5550 }

/* The tags go above the bar, so that the bars still line up along the film. */
.tags { display: grid; grid-row: 4; gap: 2px }

.tag {
  display: -webkit-box;
  -webkit-box-orient: vertical;
  -webkit-line-clamp: 2;
  overflow: hidden;
  overflow-wrap: anywhere;
  padding: 0 0.3em;
  border-radius: 2px;
  background: var(--tone, #cdb3ab);
  color: var(--ink);
  font-size: 0.7rem;
  font-weight: 700;
  line-height: 1.25;
}

.counted .tag { background: var(--print-tone, #6b5550); color: white }
.tags .tag.election { background: #c21807; color: white }
