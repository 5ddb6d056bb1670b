.band { container-type: inline-size; color: var(--ink); font-family: var(--typed) }
.plot { position: relative; outline: 1px solid #2c211c33 }
canvas { display: block; width: 100% }
span { font-size: clamp(0.625rem, 2.4cqw, 0.8rem); font-weight: 700; white-space: nowrap }

.edge { position: absolute; left: 0.25em; max-width: 42%; padding: 0 0.3em; overflow: hidden; text-overflow: ellipsis }
.edge.amber { top: 0.25em }
.edge.cyan { bottom: 0.25em }
.edge.middle { top: 50%; translate: 0 -100% }

.certain { position: absolute; top: 0; padding: 0.1em 0.45em; background: #c21807; color: white; translate: -100% }
.certain.early { top: 2em; translate: none }
.hours { display: flex; justify-content: space-between; padding-top: 0.15rem; opacity: 0.75 }
