footer { margin-top: 2.5rem; --gap: 1.25rem 2.5rem }
h3 { margin-bottom: 0.25rem; font-size: 1.15rem }
p { color: #cdb3ab; font-size: 0.9rem; overflow-wrap: anywhere }
