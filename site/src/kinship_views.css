/* The count sits on a seed. */
.shared-count {
  display: inline-grid;
  flex: none;
  place-items: center;
  width: 1.9em;
  height: 1.9em;
  border-radius: 50% 12% 50% 50%;
  font-weight: 700;
  font-variant-numeric: tabular-nums;
}
.cold { background: var(--accent); color: var(--muted-foreground) }
.mild { background: #fde3b5; color: #5c3500 }
.warm { background: #f9a84d; color: #431f00 }
.hot { background: #b5430a; color: #fff }
