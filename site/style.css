@import "stet/look";

@palette { color: #0f6e78 }

:root {
  --paper: light-dark(#fffaf7, #0d1b1c);
  --small-squares: light-dark(#f6d5cf, #152e2e);
  --large-squares: light-dark(#eba59c, #22494a);
  --trace: light-dark(#1c2226, #7df0c2);
  --stall: light-dark(#d1242f, #ff7b7b);
  --pathway: light-dark(#0b7a4b, #5fd39a);
  --gutter: 6rem;
  --ladder-height: 232px;
  --lane-height: 16px;
}

/* An impulse has the color of the tier that it began in. */
.atria { --tier: light-dark(#1f62c9, #7db4ff) }
.junction { --tier: light-dark(#a85d00, #f5b556) }
.ventricles { --tier: light-dark(#8a35b8, #d7a0f7) }

/* No impulse begins in the pathway, so its color is only for its name and its recovery. */
.pathway { --tier: var(--pathway) }

@media screen {
  body { background: light-dark(#f2f5f5, #0f1415) }
}

.panel { padding: 0.75rem 1rem; border: 1px solid var(--border); border-radius: 0.75rem; background: var(--card) }
.panel h2 { margin: 0; font-size: 0.9375rem }

@page { size: A4 landscape; margin: 10mm }

@media print {
  .toasts { display: none }
}
