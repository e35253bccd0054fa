.timeline { margin: 0; padding: 0; list-style: none }
.timeline li {
  display: flex;
  flex-wrap: wrap;
  align-items: baseline;
  gap: 0.125rem 1rem;
  margin: 0;
  padding-block: 0.625rem;
}
.timeline li + li { border-top: 1px solid var(--border) }
.timeline small { flex: 0 0 10rem }
.timeline div { flex: 1 1 18rem; min-width: 0; overflow-wrap: anywhere }
.timeline blockquote { margin: 0.375rem 0 0 }
