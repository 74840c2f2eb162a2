.help { width: min(56rem, 100vw - 1.5rem); max-width: none }
.columns { --column-width: 18rem; --gap: 2.5rem; align-items: start }
h2 { margin: 0 0 0.75rem; outline: none }
h3 { margin: 1rem 0 0.5rem; font-size: 0.9375rem }
p { margin: 0 0 0.75rem }
