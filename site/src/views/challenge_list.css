.challenges {
  display: grid;
  grid-template-columns: repeat(auto-fit, minmax(10rem, 1fr));
  gap: 0.75rem;
  margin: 0;
  padding: 0;
}

li {
  position: relative;
  display: flex;
  flex-direction: column;
  align-items: start;
  gap: 0.35rem;
  margin: 0;
  padding: 0.8rem;
  border: 1px solid #45231d;
  border-radius: var(--radius);
  background: #1e0f0d;
}

li.met { border-color: #ff6a55; box-shadow: inset 0 0 28px #ff3b2226 }
h3 { font-size: 1.15rem }
.done { position: absolute; top: -0.7rem; right: 0.6rem; padding: 0 0.5rem; border-radius: 1rem; background: #c21807; font-size: 0.8rem }
.brief { flex: 1; font-size: 0.9rem; overflow-wrap: anywhere }
.score { color: var(--muted-foreground); font-size: 0.8rem }
