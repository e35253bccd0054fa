.gauge { --fill: var(--plenty); display: grid; gap: 0.75rem; min-width: 6rem }
.gauge.low { --fill: var(--scarce) }

.track { position: relative; display: flex; height: 0.625rem }
.track, .gone { background: var(--secondary); box-shadow: inset 0 0 0 1px var(--border) }
.kept { background: var(--fill) }
.track > span { transition: width 0.3s }

/* Even the smallest sample gets a sliver. */
.asked {
  min-width: 3px;
  background: repeating-linear-gradient(135deg, var(--fill) 0 2px, var(--card) 2px 5px);
  box-shadow: inset 0 0 0 1px var(--fill);
}

.track::after {
  content: "";
  position: absolute;
  inset: -4px auto -4px calc(50% - 1px);
  width: 2px;
  background: var(--foreground);
}

.large .track { height: 2rem; margin-top: 1.5rem }
.large .track::before {
  content: "Half of the original";
  position: absolute;
  inset: auto 0 calc(100% + 6px);
  text-align: center;
}

.key, .large .track::before { font-size: 0.8rem; color: var(--muted-foreground) }
.key {
  display: flex;
  flex-wrap: wrap;
  gap: 0.25rem 1.25rem;
  margin: 0;
  padding: 0;
  list-style: none;
}
.key li { display: flex; align-items: center; gap: 0.4rem; margin: 0 }
.key i { width: 0.75rem; height: 0.75rem }

@media print { .gauge { print-color-adjust: exact } }
