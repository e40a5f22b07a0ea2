.diagram { display: flex; flex-direction: column }

header { display: flex; flex-wrap: wrap; align-items: center; justify-content: space-between; gap: 0.3rem 1rem }
h2 { margin: 0; font: 700 1.1rem var(--font-heading) }

.legend { display: flex; flex-wrap: wrap; gap: 0 0.7rem; margin: 0; padding: 0; font-size: 0.75rem }
.legend li { display: flex; align-items: center; gap: 0.25rem; margin: 0 }

/* A shadow marks each edge beyond which there's more. The strips that hide them scroll away. */
.scroller {
  --shade: light-dark(#0003, #fff3);
  container-type: inline-size;
  padding: 0 2px 0.9rem;
  overflow: auto;
  scroll-padding: 0.9rem;
  background:
    linear-gradient(to right, var(--desk) 50%, transparent) left / 2rem 100% no-repeat local,
    linear-gradient(to left, var(--desk) 50%, transparent) right / 2rem 100% no-repeat local,
    linear-gradient(to bottom, var(--desk) 50%, transparent) top / 100% 2rem no-repeat local,
    linear-gradient(to top, var(--desk) 50%, transparent) bottom / 100% 2rem no-repeat local,
    linear-gradient(to bottom, var(--shade), transparent) top / 100% 1rem no-repeat,
    linear-gradient(to top, var(--shade), transparent) bottom / 100% 1rem no-repeat,
    linear-gradient(to right, var(--shade), transparent) left / 1rem 100% no-repeat,
    linear-gradient(to left, var(--shade), transparent) right / 1rem 100% no-repeat;
}

/* This has a height only while the canvas is wider than the scroller. */
.more {
  position: sticky;
  left: 0;
  display: flex;
  align-items: center;
  justify-content: center;
  gap: 0.3rem;
  height: clamp(0px, (var(--least-width) - 100cqw) * 100, 1.6rem);
  margin: 0;
  overflow: hidden;
  color: var(--primary-text);
  font-size: 0.8rem;
  font-weight: 600;
}

.canvas { position: relative; min-width: var(--least-width); margin-top: 0.9rem }
.canvas > svg { position: absolute; inset: 0; width: 100%; height: 100%; overflow: visible }

path {
  fill: none;
  stroke: light-dark(#bdb7aa, #55504a);
  stroke-width: 1.25;
  vector-effect: non-scaling-stroke;
}

path.selected { stroke: var(--primary-text); stroke-width: 2 }
path.carrying { stroke: light-dark(#e0961a, #d99e35); stroke-width: 3 }
path.stopped { stroke: light-dark(#bd2520, #ff8d84); stroke-width: 1.75; stroke-dasharray: 3 4 }

.slot { position: absolute; translate: -50% }

.box {
  display: grid;
  grid-template-columns: minmax(0, 1fr);
  align-content: center;
  align-items: center;
  gap: 0;
  width: 100%;
  height: 100%;
  padding: 0 5px 0 8px;
  border: 1px solid light-dark(#d5d0c4, #48443f);
  border-radius: 7px;
  background: var(--paper);
  line-height: 1.2;
  text-align: start;
  cursor: pointer;
}

.name, .value { overflow: hidden; text-overflow: ellipsis; white-space: nowrap }
.name { font-size: 11.5px; opacity: 0.85 }
.value { font-size: 13.5px; font-weight: 650; font-variant-numeric: tabular-nums }

.box[data-standing="carried"] { border-color: light-dark(#e0961a, #b98526); background: var(--tint) }
.box[data-standing="mistake"] { border-color: var(--tone); background: var(--tone); color: var(--paper) }

.box :global(.mark) { position: absolute; right: -6px; bottom: -6px; box-shadow: 0 0 0 1.5px var(--desk) }
.box :global(.mark:not([data-standing="mistake"])) { background: var(--tint); border: 1px solid }
.box :global(.mark svg) { width: 0.7rem; height: 0.7rem }

.box:hover { outline: 2px solid color-mix(in srgb, var(--primary-text) 45%, transparent); outline-offset: 1px }
.box[aria-current="true"] { outline: 2.5px solid var(--primary-text); outline-offset: 2px }

.folded { box-shadow: 3px -3px 0 -1px var(--paper), 3px -3px 0 light-dark(#d5d0c4, #48443f) }
.folded .value { font-size: 12px }
