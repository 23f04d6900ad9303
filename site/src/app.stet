import ./views/guide { Guide }
import ./views/network_board { NetworkBoard }
import ./views/plan_view { PlanView }
import ./views/side_view { SideView }
import ./visit

view Page() {
  <div class="page">
    <header class="masthead">
      <hgroup>
        <h1>"Can my roof join?"</h1>
        <p>
          "A joining guide for the neighbors’ wireless network in Miralbosc, a made-up Catalan valley"
        </p>
      </hgroup>
    </header>
    <main class="desk">
      <section class="frame plan" aria-label="Plan"><PlanView/></section>
      <section class="frame side" aria-label="Side view">
        <SideView prospect={visit.pictured} obstacles={visit.pictured_obstacles}/>
      </section>
      <section class="frame guide stack" aria-label="Guide"><Guide/></section>
      <section class="frame network stack screen-only" aria-label="Network">
        <NetworkBoard/>
      </section>
    </main>
  </div>
}
