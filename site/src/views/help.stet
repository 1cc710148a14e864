import widgets/dialog
import widgets/shortcuts
import ../keys

pub view Help(on.close) {
  <dialog.Dialog class="help" aria-label="How to play" on.close={on.close()}>
    <header>
      <h2>"How to play"</h2>
      <button class="ghost" on.click={on.close()}>"Close"</button>
    </header>
    <p>
      "Nobody steers in this mine. Set the strength and the ballast, give the cart a shove, and try to visit every chamber."
    </p>
    <dl class="legend">
      <dt>"Forks"</dt>
      <dd>
        "A cart at or over the speed on a round sign follows the arrows. A slower one goes the other way."
      </dd>
      <dt>"Gaps"</dt>
      <dd>
        "A cart at or over the speed on a yellow sign clears the gap. A slower one drops to the track below."
      </dd>
      <dt>"Hills and ore"</dt>
      <dd>"Both cost speed, and a cart that runs out of it stalls."</dd>
      <dt>"Ballast"</dt>
      <dd>
        "A heavy cart leaves the spring more slowly, but loses less speed to ore and to the rails."
      </dd>
      <dt>"The dial"</dt>
      <dd>
        "Each run colors every notch that takes the same route with that ballast. Turn to one to see its route, or replay it for free."
      </dd>
      <dt>"Dividers"</dt>
      <dd>
        "On the dial and the ballasts' strips, a white tick shows where two known ranges touch."
      </dd>
      <dt>"Stripes"</dt>
      <dd>
        "A striped range ends in a stall, and a solid one in a chamber. Dark notches are untried."
      </dd>
      <dt>"Known ranges"</dt>
      <dd>
        "The list has this ballast's ranges in words, with an arrow at the one that the dial is on. Choose a row to turn the dial there, for free."
      </dd>
      <dt>"km/h or mph"</dt>
      <dd>
        "The switch beside Shove sets the unit for every speed, in every mine. It changes no route, and costs no shove."
      </dd>
      <dt>"Stars"</dt>
      <dd>"Finish a mine within par to earn all three."</dd>
      <dt>"Wild mines"</dt>
      <dd>
        "Below the twelve in the list of mines, there's one for today, and as many new ones as you like. A code such as M-42 is the same mine for everyone. S has 5 chambers, M has 7 and L has 9."
      </dd>
      <dt>"First score"</dt>
      <dd>
        "In a wild mine, this is all your shoves up to your first finish, even those that starting over wiped. It never changes after that."
      </dd>
      <dt>"Share"</dt>
      <dd>
        "This copies a wild mine's link, with your first score if you have one. It gives away no launch."
      </dd>
    </dl>
    <shortcuts.Sheet class="wide-only" commands={keys.commands}/>
  </dialog.Dialog>
}
