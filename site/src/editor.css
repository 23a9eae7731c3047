.editor { display: grid; grid-template-columns: minmax(0, 1fr); gap: 0.5rem }
.fields { display: grid; grid-auto-flow: column; grid-auto-columns: minmax(0, 1fr); gap: 0.35rem }
label { gap: 0.1rem; margin: 0; white-space: nowrap }
input { width: 100%; min-width: 0; margin: 0; padding-inline: 0.4rem }
