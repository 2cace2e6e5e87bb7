import ../rules/sketch { Line }
import ../state/game
import ../words/adoption { sentence }
import ./journal { Entries }

// A sentence about a kitten, which opens onto the meetings that it counts.
pub view Evidence(line: Line) {
  <details name="evidence">
    <summary>{sentence(game.litter, line)}</summary>
    <Entries positions={line.evidence} shows_day/>
  </details>
}
