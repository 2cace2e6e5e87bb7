import widgets/dialog
import ../rules/cats { gentle }
import ../rules/goals { friendship }
import ../rules/season { elder_patience, meetings_a_day, sardines }
import ../rules/trust { Memory, breaking_point, memory_span }
import ../words/guide { signed }

pub view Help(on.close) {
  <dialog.Dialog aria-label="How it works" class="help" on.close={on.close()}>
    <h2 tabindex="-1" autofocus>"How it works"</h2>
    <p>
      "Each day has up to {meetings_a_day} meetings, shared equally among the three toy spots. "
      "Only the cats that you bring down take part, so a small group gets more practice."
    </p>
    <h3>"Softening the bully"</h3>
    <p>
      "A move that's harder than the playmate can take ends the bout, and gets one notch softer. "
      "Nothing else softens it. Start with sturdy playmates, and finish with delicate ones."
    </p>
    <p>
      "Duchess objects to anything above {gentle}, and holds no grudge. But you have only {sardines} "
      "sardines to lure her with, and she leaves after {elder_patience} scoldings."
    </p>
    <h3>"Bringing in the runt"</h3>
    <p>
      "A kitten adds up its last {memory_span} memories of each partner. It says no at "
      "{signed(breaking_point)}, and has a friend at {signed(friendship)}, unless that partner "
      "says no to it."
    </p>
    <ul>
      for memory in Memory.all {
        <li class="pill">"{memory.label} " <b>{signed(memory.feeling)}</b></li>
      }
    </ul>
    <p>
      "Bigger cats usually win, so give a small one a box or a tunnel. Wins over bigger cats, "
      "Duchess included, slowly make it a better wrestler."
    </p>
    <h3>"Finding each kitten a family"</h3>
    <p>
      "Four families come for each litter. The old hand takes any one kitten, and sometimes a second. "
      "The farmhouse takes a pair of friends. The other two change with the litter, and each takes "
      "one kitten that has done what they wish for. All but the old hand want gentle kittens, with "
      "no move above {gentle}."
    </p>
    <p>
      "“Families” in the notebook shows whom each would take today, so you can play toward them. On "
      "adoption day, send each kitten home from its sketch. One choice can shut a littermate out, but "
      "you can always take a kitten back."
    </p>
    <h3>"The extra day"</h3>
    <p>
      "While a kitten has no home, “One more day” keeps the litter for an eleventh, once in a season. "
      "Any kitten may come down, and Duchess too if a sardine is left. The homes that you've chosen "
      "stay, unless kittens fall out that day and a family would no longer take them."
    </p>
    <button class="primary" on.click={on.close()}>"Got it"</button>
  </dialog.Dialog>
}
