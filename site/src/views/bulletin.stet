import ../rules/season { days_in_season }
import ../state/game
import ../words/bulletin { Note, news, outlook }

pub view News() {
  live last_day = game.season.plans.size

  <p class="news" role="status">
    if @last_day == 0 {
      <strong>"Five kittens, and {days_in_season} days to learn their manners. "</strong>
      "A kitten softens a move only when a playmate squeaks and quits, but one who keeps getting "
      "hurt or pinned stops saying yes. Carry kittens down from the sofa, and tap a toy to swap it."
    } else {
      <strong>"Day {@last_day}:"</strong>
      <Notes notes={news(game.diary, @last_day)}/>
    }
  </p>
}

pub view Outlook() {
  <p class="outlook panel">
    <strong>"Today's outlook:"</strong>
    <Notes notes={outlook(game.diary, game.room)}/>
  </p>
}

view Notes(notes: [Note]) {
  for i, note in notes key i {
    " "
    <span class.good={note.tone == :good} class.bad={note.tone == :bad}>{note.text}</span>
  }
}
