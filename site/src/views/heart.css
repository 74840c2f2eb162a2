.heart { display: block; width: 100%; height: auto; max-height: 15rem; margin-inline: auto }
.vein, .artery { fill: none; stroke-width: 22; stroke-linecap: round }
.vein { stroke: light-dark(#cfdcec, #2c3d52) }
.artery { stroke: light-dark(#f0c6c2, #553336) }
.branch { stroke-width: 8 }

.muscle { fill: light-dark(#f3b8b1, #6e3b3e); stroke: light-dark(#c9756d, #a86467); stroke-width: 1.5 }
.cavity { fill: var(--card); opacity: 0.72 }
.fiber { fill: none; stroke: light-dark(#fff3c4, #e8d28a); stroke-width: 2.4; stroke-linecap: round }
.node { fill: light-dark(#fff3c4, #5c5030); stroke: light-dark(#c9a24a, #e8d28a); stroke-width: 1.5 }
.node.of-pathway { stroke: var(--pathway); stroke-width: 2.5 }
.wave { fill: var(--tier) }
.spark { fill: #ffe14d; stroke: #fff; stroke-width: 1.5 }

.dial { fill: var(--card); stroke: var(--tier); stroke-width: 1.5 }
.charge { fill: none; stroke: var(--tier); stroke-width: 7 }
.barrier { fill: var(--stall); stroke: var(--card); stroke-width: 2 }
