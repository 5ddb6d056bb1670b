.desk { --background: #130908; --card: #130908; --border: #38201b; --muted: #24110f }
.call { color: var(--tone, var(--muted-foreground)) }
