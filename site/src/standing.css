.seats { display: flex; flex-wrap: wrap; gap: 10px }

.seats i {
  position: relative;
  width: var(--seat-size, 0.875rem);
  aspect-ratio: 1;
  border-radius: 50%;
  box-shadow: inset 0 0 0 1.5px var(--input);
  print-color-adjust: exact;
}

.seats .approving { background: var(--plenty); box-shadow: none }

/* The slash tells these from approvals without relying on color. */
.seats .withholding {
  background: linear-gradient(135deg, transparent 43%, var(--destructive) 0 57%, transparent 0);
  box-shadow: inset 0 0 0 1.5px var(--destructive);
}

.last-needed::after {
  content: "";
  position: absolute;
  inset-block: -3px;
  inset-inline-end: -6px;
  width: 2px;
  background: var(--foreground);
}
