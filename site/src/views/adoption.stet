import ../rules/goals { Goal }
import ../state/game
import ../words/adoption { Advert, adverts, verdict }
import ./doorway { Doorway, Placement }
import ./evidence { Evidence }
import ./landmarks { bring_into_sight, id_of, scroll_to }
import ./portrait { Portrait }

pub view Farewell() {
  <section class="farewell" aria-label="Adoption day">
    <h2>{verdict(Goal.all.count(goal => goal.progress(game.diary).is_met()))}</h2>
    <button
      on.click={
        if await game.ask_to_take_in(game.season.litter_number) { bring_into_sight(:scene) }
      }
    >
      "Try this litter again"
    </button>
    <button id={id_of(:read_sketches_button)} class="primary" on.click={scroll_to(:sketches)}>
      "Read their sketches"
    </button>
  </section>
}

pub view Sketches() {
  <section id={id_of(:sketches)} aria-label="Adoption sketches">
    <h2>"Ready for adoption"</h2>
    <p>
      "Every line is counted from the diary. Open one to see its meetings, and watch them again."
    </p>
    <Doorway/>
    <div class="cards">
      for advert in adverts(game.diary) { <Sketch advert={advert}/> }
    </div>
  </section>
}

view Sketch(advert: Advert) {
  cat = advert.cat

  <article class="panel" data-sketch={cat.name}>
    <header>
      <Portrait
        coat={game.litter.coat(cat)}
        face={if game.diary.is_gentle(cat) { :calm } else { :fierce }}
      />
      <h3>{game.litter.name(cat)}</h3>
      <p class="nickname">{advert.nickname}</p>
    </header>
    <div class="lines">
      if advert.lines.is_empty() {
        <p class="blank">"Hasn't played enough for the diary to say."</p>
      }
      for i, line in advert.lines key i { <Evidence line={line}/> }
    </div>
    <p class="home">"Would suit {advert.home}."</p>
    <Placement cat={cat}/>
  </article>
}
