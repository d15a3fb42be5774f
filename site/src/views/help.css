.help { width: min(50rem, 100vw - 2rem); max-width: none }
header { display: flex; justify-content: space-between; align-items: center }
.topics { display: grid; grid-template-columns: repeat(auto-fit, minmax(min(18rem, 100%), 1fr)); gap: 0.9rem 2rem }
h3 { margin: 0 0 0.2rem; font-size: 1rem }
.topics + h3 { margin-top: 0.9rem }
p { margin: 0 }
.keys { display: block; columns: 13rem; column-gap: 2rem; margin: 0.5rem 0 0 }
.keys > :global(*) { break-inside: avoid }
