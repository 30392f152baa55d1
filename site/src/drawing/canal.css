svg { display: block; width: 100%; }

.sky {
  background: linear-gradient(light-dark(#d8ebf2, #111d2b), light-dark(#fdf1d8, #33303c) 60%);
}

.sun { fill: light-dark(#ffdf8e, #e9e4cf); }
.hills { fill: light-dark(#d5e2c8, #22312f); }
.tree { fill: light-dark(#93b383, #2f4a3a); }
.bank { fill: light-dark(#b2cb94, #2c4130); }
.piling { fill: light-dark(#e4dac1, #45423a); }
.brick { fill: light-dark(#c08a6e, #654336); }
.mortar { stroke: light-dark(#dcb9a2, #42302a); stroke-width: 0.8; }
.ground { fill: light-dark(#e9dcc0, #2b2620); stroke: light-dark(#94805c, #6a5b44); stroke-width: 1.5; }

.reach-water { fill: light-dark(#2496bd, #1b7c9e); opacity: 0.68; }
.lock-water { fill: light-dark(#2496bd, #1b7c9e); opacity: 0.76; }
.surface { stroke: light-dark(#226f88, #6cc0d8); stroke-width: 1.2; }

.needed { stroke: #fff; stroke-dasharray: 4 4; opacity: 0.8; }
.needed.unmet { stroke: var(--destructive); stroke-width: 2; opacity: 1; }

.gate { fill: light-dark(#33291f, #0d0b09); }
.beam, .beam-end { stroke: light-dark(#26211c, #0d0b09); stroke-width: 3.5; }
.beam-end { stroke: #fff; }
.gate { transition: opacity 0.2s; }
.gate.open { opacity: 0.2; }

.current { fill: none; stroke: #fff; stroke-width: 2; stroke-linecap: round; stroke-linejoin: round; }
.inflow { stroke: light-dark(#0b5f85, #8fdcf5); stroke-width: 3; }
.bywash { fill: none; stroke: light-dark(#0f7fb0, #8fdcf5); stroke-width: 3; stroke-dasharray: 6 4; }

@media (prefers-reduced-motion: no-preference) {
  .bywash { animation: run 0.4s linear 12; }
}

@keyframes run {
  to { stroke-dashoffset: -10; }
}

.paint-0 { --paint: #1f5fa8; }
.paint-1 { --paint: #d98218; }
.paint-2 { --paint: #9c2b27; }
.paint-3 { --paint: #2b6b45; }
.cabin { fill: var(--paint); }
.underbody { fill: light-dark(#5c2a1e, #24110c); }
.hull { fill: #1d1f24; }
.porthole { fill: #fbe9b7; }
.roof { stroke: #f3e6c4; stroke-width: 2; }
.stripe { fill: none; stroke: #e9c46a; }
.fittings { fill: none; stroke: light-dark(#1d1f24, #b9b2a0); stroke-width: 2; }
