import browser
import icons { Icon }
import ./views/double_press
import ./views/guide { Guide }
import ./views/network_board { NetworkBoard }
import ./views/plan_view { PlanView }
import ./views/primer { Legend, Primer }
import ./views/side_view { SideView }
import ./views/sliders
import ./visit

view Page() {
  <div
    class="page"
    on.mount={
      double_press.guard(element)
      sliders.guard(element)
    }
  >
    <header class="masthead">
      <hgroup>
        <h1>"Can my roof join?"</h1>
        <p>
          "A joining guide for the neighbors’ wireless network in Miralbosc, a made-up Catalan valley"
        </p>
      </hgroup>
      <div class="row screen-only">
        <button class="ghost" disabled={not visit.can_undo} on.click={visit.take_back()}>
          <Icon name={icons.undo_2}/>"Undo"
        </button>
        <button class="ghost" disabled={visit.is_fresh} on.click={visit.start_over()}>
          <Icon name={icons.rotate_ccw}/>"Start over"
        </button>
      </div>
    </header>
    <main class="desk" class.placing={not visit.is_placed}>
      <section class="frame plan" aria-label="Plan"><PlanView/><Legend/></section>
      <section class="frame side" aria-label="Side view">
        <SideView prospect={visit.pictured} obstacles={visit.pictured_obstacles}/>
      </section>
      <section class="frame guide stack" aria-label="Guide"><Guide/></section>
      <section class="frame network stack screen-only" aria-label="Network">
        <NetworkBoard/>
      </section>
    </main>
    <footer class="screen-only"><Primer/></footer>
  </div>
}
