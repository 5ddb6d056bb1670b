.tray { position: relative; container-type: inline-size }
canvas { display: block; width: 100%; border-radius: 4.2cqw; box-shadow: 0 14px 36px #000b }

.stand-ins { position: absolute; inset: 0; overflow: hidden; visibility: hidden }

.label, .stand-ins span {
  position: absolute;
  display: flex;
  align-items: center;
  gap: 0.2em;
  width: max-content;
  max-width: 10em;
  min-height: 0;
  padding: 0.15em 0.45em;
  border-radius: 2px;
  background: #fbf5e9dd;
  color: var(--ink);
  font: 700 max(0.5rem, 1.65cqw) / 1.25 var(--typed);
  white-space: normal;
  overflow-wrap: anywhere;
  translate: -50% 2.2cqw;
}

/* At this size, a number and its call fit in the room that labels.stet leaves for them. */
.label.numbered { font-size: min(0.85rem, 2.7cqw); translate: -50% -50% }

.label:is(.amber, .cyan) { background: var(--print-tone); color: white }
.label:hover { outline: 1px solid var(--ink) }
.label[aria-pressed="true"] { outline: 3px solid #c21807; outline-offset: 1px }

.key { position: relative; columns: 9.5rem; gap: 0.75rem; margin: 0; padding: 0; font-size: 0.8rem; list-style: none }
.key li { display: flex; align-items: baseline; gap: 0.5em; margin: 0; overflow-wrap: anywhere; break-inside: avoid }
.key b { flex: none; width: 2ch; font-family: var(--typed); text-align: right }
