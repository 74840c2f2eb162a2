.options { display: flex; flex-wrap: wrap; align-items: center; justify-content: center; gap: 0.5rem 1.5rem; margin-block: 0.5rem 1rem }

/* An A4 sheet on its side has 277 mm between its margins, which holds ten seconds at true size. */
.handout { --gutter: 25mm; color: var(--foreground); font-size: 0.8125rem; print-color-adjust: exact }
.handout > :global(*) + :global(*) { margin-top: 0.6rem }
p { margin: 0 }
header { display: flex; align-items: end; gap: 2rem }
h2 { margin: 0 auto 0 0; font-size: 1.4rem; overflow-wrap: anywhere }
header :global(.measurements) { flex: none }
.sheet-code { flex: none; font-size: 1rem }
.note { font-size: 0.9375rem; white-space: pre-wrap; overflow-wrap: anywhere }

.strips { break-inside: avoid }

/* This gutter leaves room on the right for the number of a beat at the strip's very end. */
.true-size { --gutter: 23.5mm; width: calc(var(--gutter) + var(--plot-width)) }
.scale { margin-bottom: 0.25rem; color: var(--muted-foreground); font-size: 0.6875rem; text-align: end }
.settings { margin-bottom: 0; padding: 0; font-size: 0.75rem; list-style: none; break-inside: avoid }
.settings li { margin: 0 }

.blank { display: flex; align-items: end; min-width: 10rem; height: 2.1rem; border-bottom: 1px solid var(--input); color: var(--muted-foreground) }
.name { min-width: 20rem }
.blanks { display: grid; grid-template-columns: repeat(5, 1fr); gap: 1.5rem; padding-bottom: 0.5rem }

@media screen {
  .desk { overflow-x: auto; padding-bottom: 1rem }
  .handout { width: 297mm; min-height: 210mm; margin-inline: auto; padding: 10mm; background: white; box-shadow: 0 2px 12px rgb(0 0 0 / 0.15) }
}

@media print {
  .options { display: none }

  /* A browser shrinks the whole sheet if anything is wider than the page, even a table's padding.
     So at true size nothing may be, and the words have the size that they're laid out for. */
  .handout:has(.true-size) { overflow-x: clip }
  :global(html):has(.true-size) { font-size: 16px }
}
