import widgets/dialog
import widgets/toasts
import ./state/game
import ./state/planning
import ./state/saving
import ./views/adoption { Farewell, Sketches }
import ./views/bulletin { Outlook }
import ./views/commentary { Commentary }
import ./views/goals { Goals }
import ./views/landmarks { id_of }
import ./views/masthead { Masthead }
import ./views/notebook { Notebook }
import ./views/planner { Planner }
import ./views/playroom { Playroom }

// There's one way to save, so no control can write over days that the carer hasn't seen.
claim never uses Storage.set except [saving.save_over]

view Page() {
  <div class="page light">
    <Masthead/>
    <main>
      <div class="stage">
        <div id={id_of(:scene)}>
          <Playroom/>
          <Commentary/>
        </div>
        if game.standing.day() is some(day) { <Planner day={day}/> } else { <Farewell/> }
      </div>
      <aside>
        if planning.can_plan { <Outlook/> }
        <Goals/>
        <Notebook/>
      </aside>
      if game.standing == :adoption_day { <Sketches/> }
    </main>
    <dialog.ConfirmDialog/>
    <toasts.ToastList/>
  </div>
}
