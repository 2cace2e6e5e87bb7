// Each family's wish, and whom it would take going by the meetings that have been shown.
import ../rules/cats { kittens }
import ../rules/families { Family, families_for, wish_of }
import ../state/game
import ../words/doorstep { noun, reply, wish }
import ./evidence { Evidence }
import ./portrait { FamilyPortrait }

pub view Families() {
  for family in families_for(game.season.litter_number) {
    <section class="family" data-family={family.name} aria-label="The {noun(family)}">
      <header>
        <FamilyPortrait family={family}/>
        <h3>"The {noun(family)}"</h3>
        <p>{wish(family)}</p>
      </header>
      if wish_of(family) is none { <Pairs family={family}/> } else { <Answers family={family}/> }
    </section>
  }
  <p class="footnote">
    "A gentle kitten has no hard move. These answers are for today, and nobody goes home until "
    "adoption day."
  </p>
}

view Answers(family: Family) {
  <dl>
    for cat in kittens {
      answer = family.answer(game.diary, cat) else continue
      <div class.yes={answer is :yes(_)} data-about={cat.name}>
        <dt>{game.litter.name(cat)}</dt>
        <dd>
          if answer is :yes(line) {
            <Evidence line={line}/>
          } else {
            <p class="reason">{reply(game.litter, answer)}</p>
          }
        </dd>
      </div>
    }
  </dl>
}

view Pairs(family: Family) {
  live pairs = family.pairs(game.diary)

  if @pairs.is_empty() {
    <p class="reason">"There's no pair that they'd take."</p>
    return
  }
  <ul aria-label="Pairs that they'd take">
    for pair in @pairs key (pair.bigger, pair.smaller) {
      (bigger, smaller) = (game.litter.name(pair.bigger), game.litter.name(pair.smaller))
      <li class="yes" class.explained={pair.fondness is not none}>
        <strong>"{bigger} with {smaller}"</strong>
        if pair.fondness is some((first, second)) {
          <dl>
            <div><dt>{bigger}</dt><dd><Evidence line={first}/></dd></div>
            <div><dt>{smaller}</dt><dd><Evidence line={second}/></dd></div>
          </dl>
        }
      </li>
    }
  </ul>
}
