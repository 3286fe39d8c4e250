/* Time runs from left to right in any language. A printout keeps the bars' colors. */
.timeline {
  --labels: 13rem;
  --axis: 2.25rem;
  position: relative;
  display: grid;
  gap: .625rem;
  margin-inline-end: 1.25rem;
  direction: ltr;
  font-size: .8125rem;
  break-inside: avoid;
  print-color-adjust: exact;
}

.backdrop { position: absolute; inset: 0 0 var(--axis) var(--labels) }
.rule { position: absolute; inset-block: 0; border-left: 1px solid var(--border) }
.shade { position: absolute; inset-block: 0; background: color-mix(in srgb, var(--cut-off) 11%, transparent) }

.lane { position: relative; display: grid; grid-template-columns: var(--labels) 1fr; align-items: center }
.label { padding-right: .75rem; overflow-wrap: anywhere; line-height: 1.25; font-weight: 600 }
.closed .label { padding-left: .75rem; font-weight: 400; color: var(--muted-foreground) }
.cut-off .label { color: var(--cut-off) }

.track { position: relative; display: flex; align-items: center; height: 1.375rem }
.bar { position: absolute; height: .875rem; min-width: 2px; border-radius: 3px; background: var(--water) }
.closed .bar { height: .375rem; opacity: .6 }
.cut-off .bar { height: 1.125rem; background: var(--cut-off) }
.open { position: absolute; overflow: hidden; text-indent: .5rem; text-overflow: ellipsis; white-space: nowrap; color: var(--muted-foreground); font-style: italic }

/* Hatching in a dashed frame can't be taken for a bar or a gap, even with no color. */
.route { position: relative }
.over-lanes { position: absolute; inset: 0 0 0 var(--labels); pointer-events: none }
.timeline .unused, .legend i.unused { border: 1px dashed var(--foreground); background: repeating-linear-gradient(135deg, var(--muted-foreground) 0 1.414px, var(--card) 0 5.657px) }
.timeline .unused { position: absolute; inset-block: 0; display: grid; place-items: center; overflow: hidden; pointer-events: auto }
.unused > span { padding-inline: .25rem; background: var(--card); line-height: 1.2; white-space: nowrap }

.ticks { position: relative; height: calc(var(--axis) - .25rem); margin: -.375rem 0 0 var(--labels) }
.ticks span { position: absolute; translate: -50%; text-align: center; white-space: nowrap; font-size: .75rem; line-height: 1.3; color: var(--muted-foreground) }
.ticks b { display: block; font-weight: 600 }

.legend { display: flex; flex-wrap: wrap; justify-content: end; gap: .25rem 1rem; max-width: none; margin: 0; color: var(--muted-foreground); font-size: .75rem; print-color-adjust: exact }
.legend span { display: flex; align-items: center; gap: .375rem }
.legend i { width: 1rem; height: .625rem; border-radius: 2px; background: var(--water) }
.legend .closed i { height: .3125rem; opacity: .6 }
.legend .cut-off i { background: var(--cut-off) }

@media screen and (max-width: 40rem) {
  .timeline { --labels: 6.5rem; margin-inline-end: .75rem; font-size: .75rem }
  .closed .label { padding-left: .375rem }
  .ticks span { font-size: .625rem }
}
