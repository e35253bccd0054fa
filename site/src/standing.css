.seats { display: flex; flex-wrap: wrap; gap: 10px }

.seats i {
  position: relative;
  width: var(--seat-size, 0.875rem);
  aspect-ratio: 1;
  border-radius: 50%;
  box-shadow: inset 0 0 0 1.5px var(--input);
  print-color-adjust: exact;
}

.seats .approving { background: var(--plenty); box-shadow: none }

/* The dash and the slash tell these apart, and from approvals, without relying on color. */
.seats .abstaining {
  background: linear-gradient(var(--muted-foreground) 0 0) center / 55% 2px no-repeat;
  box-shadow: inset 0 0 0 1.5px var(--muted-foreground);
}

.seats .opposing {
  background: linear-gradient(135deg, transparent 43%, var(--destructive) 0 57%, transparent 0);
  box-shadow: inset 0 0 0 1.5px var(--destructive);
}

.last-needed::after {
  content: "";
  position: absolute;
  inset-block: -3px;
  inset-inline-end: -6px;
  width: 2px;
  background: var(--foreground);
}
