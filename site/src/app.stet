import ./state/design
import ./views/section { Section }
import ./views/tally { Tally }

view Page() {
  <div class="page">
    <header class="masthead">
      <hgroup>
        <h1>"Ceiling Reflector Shaper"</h1>
        <p>"Bend the panels until every row hears an early reflection, and none hears an echo."</p>
      </hgroup>
    </header>
    <main>
      <section class="stage" aria-label="Drawing">
        <header><Tally rows={design.rows}/></header>
        <Section/>
      </section>
    </main>
  </div>
}
