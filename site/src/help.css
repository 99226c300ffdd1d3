.help { --column-width: 14rem; width: min(48rem, 100vw - 1rem); max-width: none }
h3 { margin: 1rem 0 0 }
p { margin: 0.5rem 0 }
