// How each kitten feels about each littermate, and the memories behind that.
import fields
import extra/data_table
import ../rules/cats { Cat, kittens }
import ../rules/trust { breaking_point, memories, memory_span, trust }
import ../state/game
import ../words/guide { attitude_of, signed }
import ./portrait { Portrait }

data Row { cat: Cat }
Row is fields.Fields

var chosen = (Cat.runt, Cat.bully)

pub view Friendships() {
  live columns = [data_table.column("cat", "Kitten", sortable: false)] + kittens.map(
    cat => data_table.column(cat.name, game.litter.name(cat), sortable: false, has_data: false)
  )
  live table = data_table.table(kittens.map(cat => Row { cat }), row => row.cat.name, @columns)

  <data_table.Table
    table={@table}
    label="How each kitten feels about the others"
    cards={false}
    class="friendships"
  >
    view header(_, column) {
      <th scope="col">
        if Cat.from_name(column.field) is some(cat) {
          <Portrait coat={game.litter.coat(cat)}/>
          <span class="sr-only">{column.label}</span>
        } else {
          <small>"feels about →"</small>
        }
      </th>
    }
    view cell(row, field) {
      match Cat.from_name(field) {
        none => <strong>{game.litter.name(row.cat)}</strong>
        some(partner) => if partner != row.cat { <Feeling cat={row.cat} partner={partner}/> }
      }
    }
  </data_table.Table>
  <Memories cat={@chosen.0} partner={@chosen.1}/>
  <p class="footnote">
    "A kitten adds up its last {memory_span} memories of a partner, and says no at "
    "{signed(breaking_point)} or less. Pick a square to see them."
  </p>
}

view Feeling(cat: Cat, partner: Cat) {
  live attitude = attitude_of(game.diary.meetings, cat, partner)

  <button
    class="plain feeling is-{@attitude.name}"
    title="{game.litter.name(cat)} about {game.litter.name(partner)}"
    aria-pressed={@chosen == (cat, partner)}
    on.click={@chosen = (cat, partner)}
  >
    <b>{signed(trust(game.diary.meetings, cat, partner))}</b> " " <small>{@attitude.label}</small>
  </button>
}

view Memories(cat: Cat, partner: Cat) {
  live remembered = memories(game.diary.meetings, cat, partner)

  <div class="memories">
    <h3>"What {game.litter.name(cat)} remembers of {game.litter.name(partner)}"</h3>
    if @remembered.is_empty() { <p>"Nothing yet. They haven't played together."</p> }
    <ol>
      for i, memory in @remembered key i {
        <li class="pill">
          {memory.label} " "
          <b class.good={memory.feeling > 0} class.bad={memory.feeling < 0}>
            {signed(memory.feeling)}
          </b>
        </li>
      }
    </ol>
  </div>
}
