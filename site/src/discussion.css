ul { display: grid; gap: 1rem; margin: 0; padding: 0; list-style: none }
ul:empty { display: none }
li { display: grid; grid-template-columns: auto minmax(0, 1fr) auto; gap: 0.75rem; align-items: start; margin: 0 }
.byline { --gap: 0.5rem; margin-bottom: 0.15rem }
