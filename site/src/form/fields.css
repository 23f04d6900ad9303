fieldset { display: grid; gap: 0.5rem; margin: 0; padding: 0; border: 0 }
legend { margin-bottom: 0.4rem; padding: 0; font-weight: 600 }
.entry { display: flex; align-items: center; gap: 0.5rem }
.edges { display: grid; grid-auto-flow: column; grid-template-rows: auto auto; justify-content: start; gap: 0.3rem 1.5rem }
.edges label { margin: 0; font-weight: 400 }
