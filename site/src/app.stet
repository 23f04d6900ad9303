import ./rules/plan
import ./views/land { Land }

view Page() {
  <main>
    <h1>"Can my roof join?"</h1>
    <svg viewBox="0 0 {plan.width} {plan.height}" role="img" aria-label="Plan of the valley">
      <Land/>
    </svg>
  </main>
}
