.sketch {
  flex: none;
  width: var(--sketch-width, 5rem);
  border-radius: var(--radius);
  background: var(--tint);
  fill: none;
  stroke: var(--foreground);
  stroke-width: 1.5;
  stroke-linecap: round;
  stroke-linejoin: round;
}

.paper { fill: var(--card) }
.accent { fill: var(--primary-text); stroke: var(--primary-text) }
