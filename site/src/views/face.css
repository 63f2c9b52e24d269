.face { flex: none; width: var(--face-size, 1.6rem); height: var(--face-size, 1.6rem); }
rect { fill: var(--party); }
circle { fill: var(--party-ink); }
