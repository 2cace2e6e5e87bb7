import widgets/tabs
import ./families { Families }
import ./friendships { Friendships }
import ./journal { Journal }
import ./manners { Manners }

table Section | title: Str {
  manners     | "Manners"
  friendships | "Friendships"
  families    | "Families"
  diary       | "Diary"
}

pub view Notebook() {
  var section = Section.manners

  <div class="notebook panel">
    <tabs.Tabs
      id="notebook"
      aria-label="Notebook"
      items={Section.all}
      selected={@section}
      on.select={@section = value}
    >
      view label(tab) { {tab.title} }
    </tabs.Tabs>
    <tabs.Panel id="notebook">
      match @section {
        :manners => <Manners/>
        :friendships => <Friendships/>
        :families => <Families/>
        :diary => <Journal/>
      }
    </tabs.Panel>
  </div>
}
