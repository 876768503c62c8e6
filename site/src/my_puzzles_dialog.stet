// Shows My puzzles, to open, share or remove one.
import icons { Icon }
import widgets/dialog
import ./dialog_heading { DialogHeading }
import ./my_puzzles
import ./navigation
import ./rules/made { Made }
import ./rules/puzzle_key
import ./saves/scores
import ./share { Share }
import ./words

var is_open = false

pub fn show() { @is_open = true }

pub view MyPuzzlesDialog() {
  if not @is_open { return }

  <dialog.Dialog class="my-puzzles" aria-label="My puzzles" on.close={@is_open = false}>
    <DialogHeading title="My puzzles" on.close={@is_open = false}/>
    if my_puzzles.listed.is_empty() {
      <p class="empty">"There's nothing here yet. Open a puzzle's link, and it joins this list."</p>
    }
    <ul tabindex="-1">
      for puzzle in my_puzzles.listed key puzzle_key.of_made(puzzle.draft.design) {
        <Row puzzle={puzzle}/>
      }
    </ul>
  </dialog.Dialog>
}

view Row(puzzle: Made) {
  var is_sharing = false

  design = puzzle.draft.design

  <li>
    <div class="about">
      <strong>{puzzle.draft.title}</strong>
      <small>"{design.decks.width()} × {design.decks.height()} · {words.gap(design.gap)}"</small>
      <small class="standing">
        "par {puzzle.par()}"
        if scores.best(puzzle_key.of_made(design)) is some(best) { " · best {best}" }
      </small>
    </div>
    <button
      on.click={
        navigation.open_made(puzzle)
        @is_open = false
      }
    >
      "Open"
    </button>
    <button class="ghost icon" aria-label="Share" data-tip="Share" on.click={@is_sharing = true}>
      <Icon name={icons.share_2}/>
    </button>
    <button
      class="ghost icon"
      aria-label="Remove"
      data-tip="Remove"
      on.click={ask_to_remove(puzzle)}
    >
      <Icon name={icons.trash_2}/>
    </button>
  </li>
  if @is_sharing { <Share puzzle={puzzle} on.close={@is_sharing = false}/> }
}

action ask_to_remove(puzzle: Made) {
  skip if running

  is_sure = await dialog.confirm(
    "Remove “{puzzle.draft.title}”?",
    detail: "Your score and your attempt go with it.",
    accept: "Remove it",
    is_destructive: true,
  )

  if is_sure { my_puzzles.remove(puzzle) }
}
