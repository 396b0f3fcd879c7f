.pumpkin-art { flex: none; width: var(--art-size, 2.5rem); height: auto }
.skin-orange { --skin: #f28522 }
.skin-salmon { --skin: #f5a583 }
.skin-cream { --skin: #f0dfb4 }
.skin-green { --skin: #93ab86 }
.ground { fill: #0002 }
.rib-front { fill: var(--skin) }
.rib-middle { fill: color-mix(in oklab, var(--skin) 88%, #4a1d00) }
.rib-back { fill: color-mix(in oklab, var(--skin) 75%, #4a1d00) }
.stem { fill: #5f7335 }
.tendril { fill: none; stroke: #748c42; stroke-width: 1.3; stroke-linecap: round }

.pumpkin-title { display: flex; align-items: center; gap: 0.75rem; min-width: 0 }
.pumpkin-title small { display: block; color: var(--muted-foreground); font-weight: 400 }
@media (width < 70rem) { .pumpkin-title small { white-space: normal } }
