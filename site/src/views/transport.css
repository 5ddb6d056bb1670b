.transport { position: relative; display: flex; align-items: center; gap: 0.15rem }
.transport .primary { min-width: 8.5rem; margin-right: 0.5rem }
.transport input { flex: 1; min-width: 3rem }

@media (max-width: 30rem) {
  .transport { flex-wrap: wrap }
  .transport .primary { flex-basis: 100%; margin: 0 0 0.25rem }
}
