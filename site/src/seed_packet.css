.seed-packet {
  display: flex;
  flex-wrap: wrap;
  align-items: center;
  gap: 0.75rem 1rem;
  padding: 1rem 1.25rem;
  border: 1.5px dashed color-mix(in oklab, var(--warning-mark) 55%, transparent);
  border-radius: var(--radius);
  background: color-mix(in oklab, var(--warning-soft) 70%, var(--background));
}
.emblem { width: 1.75rem; height: 1.75rem; color: var(--warning) }
.terms { flex: 1 1 14rem }
.reason { max-width: 12rem; font-size: 0.9rem; font-weight: 600 }
.seed-packet .seeds-left { font-weight: 600 }

.seeds-left { display: grid; gap: 0.25rem; white-space: nowrap }
.gauge { width: 9rem; height: 0.3rem; border-radius: 1rem; background: var(--accent) }
.gauge > div { height: 100%; border-radius: inherit; background: #748c42 }
