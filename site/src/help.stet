// The rules, for a player.
import widgets/dialog
import widgets/shortcuts
import ./board/machine_sprites { Countdown, GateSprite, ShuttleSprite, TreeSprite }
import ./board/samples
import ./board/star { StarSprite }
import ./board/tile { Tile }
import ./dialog_heading { DialogHeading }
import ./keyboard
import ./rules/draft
import ./rules/gravity { StarKind }

pub view Help(on.close) {
  <dialog.Dialog class="help" aria-label="How to play" on.close={on.close()}>
    <DialogHeading title="How to play" on.close={on.close()}/>
    <p>
      "Bring Castor and Pollux to one square, with exactly the requested gap in their ages. "
      "A move steps one twin, who pushes any star in his way. Then everything ages."
    </p>
    <div class="legend">
      <Gravity/>
      <Machines/>
    </div>
    <shortcuts.Sheet class="keys" commands={keyboard.game_commands}/>
    <Making/>
  </dialog.Dialog>
}

view Making() {
  <h3>"Make a puzzle of your own"</h3>
  <div class="making">
    <p>
      <strong>"Build it"</strong>
      "In the Workshop, choose a tool and pick a square. New draft starts again from a blank, or "
      "from a copy of any puzzle. Every edit can be undone."
    </p>
    <p>
      <strong>"By keyboard"</strong>
      "Each tool shows its key. The arrows move around the board, and Enter or Space uses the tool."
    </p>
    <p>
      <strong>"Try it"</strong>
      "Mend any square that's marked, and then solve it within {draft.longest_solution} moves. "
      "Your best is its par. After any edit but the title's, you'll have to solve it again."
    </p>
    <p>
      <strong>"Use this gap"</strong>
      "If the twins meet at another gap in a trial, this button makes it the one that you ask for, "
      "and your moves count as solving it. Undo in the workshop brings back the old gap."
    </p>
    <p>
      <strong>"Share it"</strong>
      "The link holds the whole puzzle. Whoever opens it finds it in My puzzles from then on, to "
      "play, share again or remove."
    </p>
  </div>
}

view Gravity() {
  <Entry name="Rate">
    view picture() { <Tile rate={3}/> }
    "A clock gains its square's number of ticks with each move. A push changes the numbers first."
  </Entry>
  for kind in StarKind.all {
    <Entry name={kind.label}>
      view picture() { <StarSprite kind={kind}/> }
      "It takes {kind.mass - 1} off the squares beside it, and one less for each step further."
      if kind.needs_strength { " Pushing it takes fruit." }
    </Entry>
  }
}

view Machines() {
  <Entry name="Countdown">
    view picture() {
      <g transform="scale(1.8) translate(-31 36)"><Countdown ticks={6}/></g>
    }
    "The ticks that a machine's own clock has to gain before it next acts."
  </Entry>
  <Entry name="Gate">
    view picture() { <GateSprite gate={samples.shut_gate}/> }
    "A twin can step in while it's open, and can always step out. Stars don't fit."
  </Entry>
  <Entry name="Shuttle">
    view picture() { <ShuttleSprite shuttle={samples.shuttle}/> }
    "It goes to and fro across empty space. It and its riders age first, and then it moves."
  </Entry>
  <Entry name="Fruit tree">
    view picture() { <TreeSprite tree={samples.ripe_tree}/> }
    "A twin who is under it when it's ripe is strong from then on."
  </Entry>
}

view Entry(name: Str, picture: view(), children: view()) {
  <div class="entry">
    <svg viewBox="-50 -50 100 100" aria-hidden="true">picture()</svg>
    <p><strong>{name}</strong> children()</p>
  </div>
}
