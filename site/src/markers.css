/* paint/layout.stet and tags.stet follow the sizes here, so change them together. */

/* This box covers just the map's frame, which the canvas centers and fits in the same way. */
.markers {
  --width: min(100cqw, 100cqh * var(--aspect));
  --meter: calc(var(--width) / var(--meters));
  position: absolute;
  inset: 0;
  width: var(--width);
  height: calc(var(--width) / var(--aspect));
  margin: auto;
  isolation: isolate;
  font-size: clamp(9px, 14 * var(--meter), 16px);
}

.marker {
  position: absolute;
  width: calc(72 * var(--meter));
  height: calc(72 * var(--meter));
  min-height: 0;
  margin: calc(-36 * var(--meter));
  padding: 0;
  border-radius: 50%;
  background: none;
  color: #12305c;
  font-size: inherit;
  opacity: 1;
  touch-action: manipulation;
}

.busy .marker {
  transition: left 2.2s ease-in-out, top 2.2s ease-in-out;
}

.busy .cost {
  visibility: hidden;
}

.marker:hover:not(:disabled, .shut) {
  background: none;
  box-shadow: 0 0 0 2px #14386b66;
}

.marker:focus-visible {
  outline: 3px solid #14386b;
}

/* A press goes to the topmost part under it. So every hole's circle, which paints nothing, lies over
   every name and price. That holds so long as a marker has no z-index or transform of its own. */
.circle {
  position: absolute;
  inset: 0;
  z-index: 3;
  border-radius: 50%;
}

.name,
.cost,
.try {
  position: absolute;
  font-weight: 600;
  line-height: 1.35;
  white-space: nowrap;
  border-radius: 1em;
}

.name {
  top: 92%;
  left: 50%;
  translate: -50%;
  display: flex;
  gap: 0.35em;
  padding: 0 0.45em;
  background: #f4f9ffb0;
}

.fish {
  display: flex;
  align-items: center;
  gap: 0.1em;
  color: #085f68;
}

:is(.fish, .try) :global(svg) {
  width: 1.1em;
  height: 1.1em;
}

.cost {
  top: -2%;
  left: 76%;
  min-width: 1.6em;
  padding: 0.1em 0.3em;
  background: #14386b;
  color: white;
  font-size: 0.92em;
  text-align: center;
}

/* The price of a try differs from a cost in its shape, its border and its arrow, as well as color. */
.try {
  top: calc(50% + var(--south) * var(--meter));
  left: calc(50% + var(--east) * var(--meter));
  z-index: 2;
  translate: -50% -50%;
  display: flex;
  align-items: center;
  justify-content: center;
  gap: 0.15em;
  width: calc(2.4em + 4px);
  border: 2px dashed #c8233d;
  border-radius: 2px;
  background: white;
  color: #a3122a;
  font-size: max(1em, 11px);
}

.marker:has(.try) > .name {
  z-index: 1;
}

/* Scent differs from a cost and from the fish in its side, its shape and its paw, as well as color.
   It lies under every hole's name and price, so long as a marker has no transform. */
.scent {
  position: absolute;
  z-index: -1;
  display: flex;
  align-items: center;
  gap: 0.1em;
  padding: 0 0.1em;
  border: 1px solid #7a3300;
  border-radius: 2px;
  background: #ffe2c2;
  color: #5c2600;
  font-weight: 700;
  line-height: 1.1;
  pointer-events: none;
}

.scent.left { right: 80%; top: 50%; translate: 0 -50% }
.scent.corner { right: 68%; bottom: 68% }
.scent.top { right: 28%; bottom: 82% }
.scent.right { left: 80%; top: 64%; translate: 0 -50% }

.scent :global(svg) {
  width: 0.9em;
  height: 0.9em;
  fill: currentColor;
}

.closing .name {
  background: #c8233d;
  color: white;
}

.closing .fish {
  color: inherit;
}

.shut .name {
  top: 76%;
  padding: 0;
  background: none;
  color: #52719d;
  font-weight: 400;
  text-decoration: line-through;
}
