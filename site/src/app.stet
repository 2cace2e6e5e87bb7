import ./views/commentary { Commentary }
import ./views/goals { Goals }
import ./views/notebook { Notebook }
import ./views/planner { Planner }
import ./views/playroom { Playroom }

view Page() {
  <div class="page light">
    <header class="masthead"><h1>"Rough and Tumble"</h1></header>
    <main>
      <div class="stage">
        <Playroom/>
        <Commentary/>
        <Planner/>
      </div>
      <aside><Goals/><Notebook/></aside>
    </main>
  </div>
}
