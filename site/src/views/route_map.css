.map { --who-width: 6rem; margin: 0; padding-block: 0.5rem 0.875rem }

.routes { overflow-x: auto; padding-bottom: 0.25rem }
.route { align-items: stretch; display: flex; width: max-content }

.who {
  align-content: center;
  background: var(--card);
  font-weight: 600;
  left: 0;
  overflow: hidden;
  position: sticky;
  text-overflow: ellipsis;
  white-space: nowrap;
  width: var(--who-width);
  z-index: 1;
}

.names { height: 3rem; margin-left: var(--who-width); position: relative }

.names span {
  bottom: -0.35rem;
  color: var(--muted-foreground);
  font-size: 0.72rem;
  position: absolute;
  rotate: -38deg;
  transform-origin: 0 50%;
  white-space: nowrap;
}

.lines { position: relative }
svg { display: block; max-width: none }

.gap { fill: var(--warning-soft) }
.unchecked { fill: var(--unchecked); shape-rendering: crispEdges }
.line { fill: none; stroke: var(--side); stroke-linecap: round; stroke-width: 3 }
.line.skipping { stroke-dasharray: 0.1 5.5; stroke-width: 2.5 }

circle, .close { stroke-width: 2; transition: fill 200ms, opacity 200ms }
.agreed, .close { fill: var(--card); stroke: var(--foreground) }
.lone { fill: var(--side); stroke: var(--card) }
.new { fill: var(--success-mark); stroke: var(--card) }
.dropped circle { fill: var(--card); r: 3.5px; stroke: var(--input); stroke-width: 1.5 }
.dropped .close { stroke: var(--input); stroke-width: 1.5 }

.unasked circle {
  fill: var(--warning-soft);
  r: 7px;
  stroke: var(--warning);
  stroke-dasharray: 3 2.5;
}

.pin {
  background: var(--foreground);
  border-radius: 50%;
  color: var(--background);
  display: grid;
  font-size: 0.8rem;
  font-weight: 700;
  height: 1.6rem;
  min-height: 0;
  padding: 0;
  place-content: center;
  position: absolute;
  top: 50%;
  transition: scale 150ms;
  translate: -50% -50%;
  width: 1.6rem;
}

.pin:hover { scale: 1.15 }
.pin.closed { background: var(--success-soft); box-shadow: inset 0 0 0 2px; color: var(--success) }

figcaption {
  color: var(--muted-foreground);
  display: flex;
  flex-wrap: wrap;
  font-size: 0.8rem;
  gap: 0.25rem 1.25rem;
  margin-top: 0.5rem;
}

figcaption span { align-items: center; display: flex; gap: 0.4rem }
figcaption span::before { content: "" }
.key-line::before { border-top: 3px solid var(--side); width: 1.25rem }
.key-line.skipping::before { border-top: 3px dotted }

.key-agreed::before, .key-cause::before {
  border: 2px solid var(--foreground);
  border-radius: 50%;
  height: 12px;
  width: 12px;
}

.key-cause::before { background: var(--foreground) }

.key-close::before { border: 2px solid var(--foreground); height: 11px; rotate: 45deg; width: 11px }

.key-unchecked::before { background: var(--unchecked); height: 14px; width: 1.25rem }

.key-unasked::before {
  border: 2px dashed var(--warning);
  border-radius: 50%;
  height: 14px;
  width: 14px;
}
