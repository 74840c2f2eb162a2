.gallery { width: min(62rem, 100vw - 1.5rem); max-width: none }
.top { display: flex; flex-wrap: wrap; align-items: center; gap: 0.5rem }
h2 { margin: 0 auto 0 0 }
h3 { margin: 1rem 0 0; font-size: 0.9375rem }

.cards { display: grid; grid-template-columns: repeat(auto-fill, minmax(15rem, 1fr)); gap: 0.75rem; margin: 0.5rem 0 0; padding: 0; list-style: none; outline: none }
.cards:empty { display: none }
li { position: relative; margin: 0 }
.tile { display: grid; grid-template-columns: minmax(0, 1fr); gap: 0; width: 100%; padding: 0; overflow: hidden; border: 1px solid var(--border); border-radius: 0.5rem; text-align: start }
.tile:hover { border-color: var(--ring); box-shadow: 0 0 0 1px var(--ring) }
.name { display: flex; align-items: baseline; justify-content: space-between; gap: 0.5rem; padding: 0.5rem 0.75rem; white-space: nowrap }
.saved .name { padding-right: 2.5rem }
.name b { overflow: hidden; font-size: 0.875rem; text-overflow: ellipsis }
.sheet-code { flex: none; color: var(--muted-foreground); font-size: 0.8125rem }
.delete { position: absolute; right: 0.25rem; bottom: 0.25rem }
