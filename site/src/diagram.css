.diagram { overflow: hidden; border: 1px solid var(--border); border-radius: var(--radius); background: var(--card) }

.diagram svg { display: block; width: 100%; height: auto }

/* A long chain is drawn flat, but the frame has to hold a box once that's large enough to read. The
   padding leaves room for the zoom buttons. On the drawing it would be enlarged too. */
.diagram:not(:has(svg.fixed)) :global(.zoomable-frame) { min-height: 16rem; padding-block-end: 1.5rem }

.faded { opacity: .2 }

.ordinary { --mark: var(--input) }
.head { fill: var(--mark) }
.arrow { fill: none; stroke: var(--mark); stroke-width: 1.75; marker-end: url(#head-ordinary) }
.arrow.circle { stroke-width: 2; stroke-dasharray: 6 4; marker-end: url(#head-circle) }
.arrow.deadlock { stroke-width: 2.75; marker-end: url(#head-deadlock) }

/* A box has a fixed size in the drawing, so its text is sized in pixels too. */
.box {
  display: flex; flex-direction: column; align-items: stretch; gap: 0; box-sizing: border-box;
  width: 100%; height: 100%; padding: 8px 12px; border: 1.5px solid var(--border); border-radius: 10px;
  background: var(--muted); font-size: 14px; line-height: 18px; text-align: start; white-space: normal;
}
.box:hover, .box:focus-visible { outline: 2px solid var(--ring); outline-offset: -2px }
.box .title { display: -webkit-box; -webkit-box-orient: vertical; -webkit-line-clamp: 2; overflow: hidden }
.box small { font-size: 12.5px; line-height: 18px; color: var(--muted-foreground); white-space: nowrap }
.box .away { color: var(--away); font-size: 12px }
.box b { color: var(--primary-text) }
.owner { overflow: hidden; text-overflow: ellipsis }
.figures { display: flex; justify-content: space-between; margin-block-start: auto }
.box.stale, .swatch { border: 1.5px solid var(--warning-mark); background: var(--warning-soft) }
.box.stale .age { color: var(--warning); font-weight: 600 }
.box.deadlock { border: 2px solid var(--mark) }

figcaption {
  display: flex; flex-wrap: wrap; gap: .25rem 1.5rem; margin: 0; padding: .625rem 1rem;
  border-block-start: 1px solid var(--border); color: var(--muted-foreground); font-size: .875rem;
}
figcaption span { display: flex; align-items: center; gap: .5rem }
.line { width: 1.75rem; border-block-start: 2px solid var(--mark) }
.line.circle { border-block-start-style: dashed }
.line.deadlock { border-block-start-width: 3px }
.swatch { width: 1.25rem; height: .875rem; border-radius: 4px }
