// How to use the page: a nudge beside the plan, and the whole story in a dialog.
import widgets/dialog
import widgets/shortcuts
import ../rules/alignment { head_start }
import ../rules/units { millisecond }
import ./commands

pub view Hints() {
  <section class="hints" aria-label="Things to try">
    <p>
      <b>"Drag"</b>
      " a speaker, a pew or the pulpit. "
      <b>"Click"</b>
      " a speaker to aim it, or a seat to see what it hears."
    </p>
    <p>
      <button class="link" on.click={commands.run(:new_hall)}>"Start with your own hall"</button>
      " or read "
      <button class="link" on.click={commands.run(:help)}>"how it works"</button>"."
    </p>
  </section>
}

pub view HelpDialog(on.close) {
  <dialog.Dialog class="help" aria-label="How it works" on.close={on.close()}>
    <h2 tabindex="-1" autofocus>"How it works"</h2>
    <p>
      "Sound takes 3 ms to go a meter, and a cable takes no time at all. So a seat at the back hears "
      "the nearest speaker first, and the front of the hall again a moment later. The cure is to hold "
      "each speaker back until {head_start / millisecond} ms after the preacher's own voice has gone by. "
      "The page starts from there, and adjusts the delays and levels to clear as many seats as it can."
    </p>
    <ol>
      <li><b>"Draw the hall."</b>" Left and right are as the preacher sees them."</li>
      <li>
        <b>"Describe each speaker."</b>
        " Its spread is on its data sheet. For its loudness, set its fader to 0 dB, and hold a phone's sound meter 1 m from it while someone reads aloud."
        " If several hang on one amplifier, give them the same Output, and they get one delay and level."
        " If a wireless link or its own processor makes it late, enter that as its Built-in delay, and the settings allow for it."
      </li>
      <li><b>"Enter your equipment's steps,"</b>" so that every setting is one that it has."</li>
      <li>
        <b>"Set up each service."</b>
        " Choose its pews, and switch off the speakers that it doesn't need."
      </li>
      <li>
        <b>"Print the settings,"</b>
        " then walk the hall and listen. Only direct sound is counted, so an echo off a wall won't show here."
      </li>
    </ol>
    <h3>"Keys"</h3>
    <p>
      "Tab to a piece on the plan. The arrows move it by 10 cm, or a meter with Shift, and [ and ] turn it."
    </p>
    <shortcuts.Sheet commands={commands.commands}/>
    <footer><button on.click={on.close()}>"Close"</button></footer>
  </dialog.Dialog>
}
