.paper { position: relative; margin: 0 }
.paper svg { display: block }
.saves-ink { --grass: white; --fence: #84c262 }

@media screen {
  /* It's hung from the top, or a longer sentence would move the sheets under a finger. */
  .printing { width: min(44rem, 100vw - 1rem); max-width: none; margin-top: 1rem }
  .pages { display: none }
  #printed-size { margin: 0.75rem 0 0 }
  .stack { --gap: 0.5rem }
  .segmented { flex-wrap: wrap }
  .sheets { display: grid; grid-template-columns: repeat(var(--per-side), 1fr); gap: 4px; width: min(100%, 75dvh); margin: 1rem auto }
  .paper { box-shadow: 0 1px 3px #0005 }
  figcaption { position: absolute; top: 0; left: 0; margin: 0; padding: 0 0.3rem; background: white; color: var(--ink); font-size: 0.7rem }
  figcaption span { display: none }
}

@media screen and (max-width: 30rem) {
  .printing { padding: 0.75rem 0.5rem }
}

@media print {
  .settings { display: none }
  .printing { display: block; padding: 0; margin: 0 }
  .sheets { margin: 0 }
  .paper { width: 255mm; break-inside: avoid }
  .paper + .paper { break-before: page }
  .paper svg { width: 255mm; max-width: none; height: 170mm; outline: 0.1mm solid #999; outline-offset: -0.1mm }
  figcaption { display: flex; justify-content: space-between; margin-top: 2mm; font-size: 10pt }
}
