.clock {
  display: grid;
  grid-template:
    "left timeline more"
    "left legend more" / minmax(9.5rem, auto) minmax(0, 1fr) auto;
  gap: 0.35rem 1rem;
  align-items: center;
  font-variant-numeric: tabular-nums;
}

.clock p { margin: 0 }
.short { --urgency: var(--waiting) }
.last_minutes { --urgency: var(--dropped) }
.left { grid-area: left; color: var(--urgency, inherit); font-size: 1.9rem; font-weight: 700; line-height: 1 }
.clock > button { grid-area: more; background: rgb(255 255 255 / 12%); color: inherit }
.clock > button:hover { background: rgb(255 255 255 / 22%) }

.timeline {
  position: relative;
  display: flex;
  grid-area: timeline;
  height: 0.85rem;
  overflow: hidden;
  border-radius: 4px;
  background: rgb(255 255 255 / 12%);
}

.timeline > div { flex: none; background: var(--fill); box-shadow: inset -1px 0 #14302f }
.talking { --fill: var(--talking) }
.waiting { --fill: var(--waiting) }
.dropped { --fill: var(--dropped) }

.reserve, .reserve-key {
  --fill: repeating-linear-gradient(-55deg, rgb(255 255 255 / 35%) 0 2px, transparent 2px 6px);
}

.reserve {
  position: absolute;
  inset-block: 0;
  right: 0;
  background: var(--fill);
}

.legend { display: flex; flex-wrap: wrap; grid-area: legend; gap: 0 1rem; color: var(--quiet); font-size: 0.85rem }

.key::before, .reserve-key::before {
  display: inline-block;
  width: 0.6rem;
  height: 0.6rem;
  margin-inline-end: 0.35rem;
  border-radius: 2px;
  background: var(--fill);
  content: "";
}

.pace { margin-inline-start: auto; color: var(--urgency, inherit) }

.nudge {
  display: flex;
  flex-wrap: wrap;
  gap: 0.5rem 0.75rem;
  align-items: center;
  padding: 0.6rem 0.75rem 0.6rem 1rem;
  border: 1px solid var(--warning-mark);
  border-radius: 14px;
  background: var(--warning-soft);
}

.nudge span { flex: 1 1 12rem }
.nudge button { background: var(--foreground); color: var(--background) }

@media (max-width: 36rem) {
  .clock { grid-template: "left more" "timeline timeline" "legend legend" / 1fr auto }
  .pace { margin: 0 }
}
