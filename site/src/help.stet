import widgets/dialog
import widgets/shortcuts

import ./commands
import ./play

pub view Help(on.close) {
  <dialog.Dialog class="help" aria-label="How it works" on.close={on.close()}>
    <h2 tabindex="-1" autofocus>"How it works"</h2>
    <p>
      "A turn that you put into a cord can’t get out while both ends are held. It can only hide, "
      "and it has three places to do it. Turns to the right count as plus."
    </p>
    <ul>
      <li><b>"Twist. "</b> "Each coil is wound a little tighter, or a little looser."</li>
      <li><b>"Braids. "</b> "Give a twisted cord some slack, and it wraps round itself."</li>
      <li>
        <b>"Reversed coils. "</b>
        "Pulled nearly straight, a coil can flip from right-handed (red) to left-handed (gold), "
        "which hides two turns to the left. Wherever the two hands meet, there’s a kink."
      </li>
    </ul>
    <p>"Only a hanging receiver can spin twist away, and even that won’t shift a kink."</p>
    <p>
      "Undo takes back your last move of a kink, but not the turns in a cord that you’re holding. "
      "If that would be more twist than the cord can take, let it hang first."
    </p>
    <h3>"Keys"</h3>
    <shortcuts.Sheet commands={commands.all}/>
    <footer>
      <button class="primary" on.click={on.close()}>
        if play.puzzle is none { "Back to the call" } else { "Back to the puzzle" }
      </button>
    </footer>
  </dialog.Dialog>
}
