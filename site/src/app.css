.app { max-width: 110rem; margin-inline: auto; padding: 0 1rem 2rem }
.bar { display: flex; flex-wrap: wrap; align-items: center; gap: 0.25rem 1.5rem; padding-block: 0.5rem }
h1 { display: flex; align-items: center; gap: 0.5rem; margin: 0; color: var(--primary-text); font-size: 1.05rem }
.actions { display: flex; flex-wrap: wrap; align-items: center; gap: 0.25rem; margin-left: auto }
.library { border: 1px solid var(--input); background: var(--card) }
main > :global([role="tabpanel"]) { margin: 0; padding: 0 }

@media print {
  .app { max-width: none; padding: 0 }
  .bar { display: none }
}
