.band { display: grid; grid-template-columns: auto minmax(0, 1fr); container-type: inline-size; color: var(--ink); font-family: var(--typed) }
.plot { position: relative; outline: 1px solid #2c211c33 }
canvas { display: block; width: 100% }
span { font-size: clamp(0.625rem, 2.4cqw, 0.8rem); font-weight: 700; white-space: nowrap }

/* The names and "tie" are outside the plot, where nothing is drawn over them. */
.edge { display: block; width: fit-content; max-width: 95%; margin-inline: auto; text-align: center; white-space: normal; overflow-wrap: anywhere }
.edge.amber { grid-column: 2; margin-bottom: 0.3rem }
.middle { grid-column: 1; align-self: center; margin-right: 0.4em }

.certain { position: absolute; top: 0; padding: 0.1em 0.45em; background: #c21807; color: white; translate: -100% }
.certain.early { translate: none }
.foot { display: flex; grid-column: 2; align-items: baseline; gap: 0.3rem; padding-top: 0.15rem }
.hour { opacity: 0.75 }
