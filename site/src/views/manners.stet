// How hard each kitten plays, and how much it will put up with.
import ../rules/cats { Cat, Move, contact_moves, gentle, kittens }
import ../scene/pose { Face }
import ../state/game
import ./portrait { Portrait }

pub view Manners() {
  <ul class="manners">
    for cat in kittens {
      <li class="kitten" data-cat={cat.name}>
        <Portrait coat={game.litter.coat(cat)} face={face_of(cat)}/>
        <p>
          <strong>{game.litter.name(cat)}</strong> <small>
            "size {cat.size} · squeaks above {cat.limit}"
          </small>
        </p>
        <dl>
          for move in contact_moves { <Meter cat={cat} move={move}/> }
        </dl>
      </li>
    }
  </ul>
  <p class="footnote">
    "A move of {gentle} or less is gentle. A move loses a red dot each time it makes a playmate quit."
  </p>
}

fn face_of(cat: Cat) -> Face {
  if game.diary.is_gentle(cat) { return :happy }

  if contact_moves.any(move => game.diary.force(cat, move) > gentle + 1) { :fierce } else { :keen }
}

view Meter(cat: Cat, move: Move) {
  live force = game.diary.force(cat, move)

  <div>
    <dt>{move.name}</dt>
    <dd>
      <b>"{@force}"</b>
      for notch in 1..=game.litter.born_force(cat, move) {
        <i
          class={if notch > @force { "shed" } else if notch > gentle { "hard" } else { "soft" }}
        ></i>
      }
    </dd>
  </div>
}
