// Where a player builds a puzzle.
import icons { Icon }
import widgets/menus
import ../bar { Bar, UndoAndRedo }
import ../layout { Layout }
import ../my_puzzles
import ../rules/design { Design }
import ../rules/draft { Draft }
import ../rules/edits { Tool }
import ../rules/puzzles
import ../rules/world { World }
import ../words
import ./bench
import ./palette { Palette }
import ./plan { Plan }
import ./settings { Settings }
import ./verdict { Verdict }

table advice(tool: Tool) -> Str {
  :deck    => "Pick a square to lay deck, or drag to lay a room."
  :space   => "Pick a square to take its deck away, or drag across several."
  :remove  => "Pick a square to remove what stands on it."
  :shuttle => "Pick a square of empty space for the shuttle's dock."
  else     => "Pick a square of deck."
}

pub view Workshop() {
  <Layout title={bench.current.title} tally="Workshop">
    view board() { <Plan/> }
    view controls() {
      <Palette/>
      <Bar news={advice(bench.tool)} complaint={bench.complaint}>
        <UndoAndRedo
          can_undo={bench.can_undo}
          can_redo={bench.can_redo}
          on.undo={bench.undo_edit()}
          on.redo={bench.redo_edit()}
        />
        <NewDraft/>
      </Bar>
      <p class="sr-only" aria-live="polite">{words.square(bench.current.design, bench.cursor)}</p>
    }
    view lead() {}
    <Verdict/>
    <Settings/>
  </Layout>
}

view NewDraft() {
  <menus.Menu>
    view label() { <Icon name={icons.file_plus}/>"New draft" }
    <menus.MenuItem on.click={bench.replace_with(Draft.blank())}>"Blank"</menus.MenuItem>
    for puzzle in puzzles.all key puzzle.title {
      <CopyItem title={puzzle.title} start={puzzle.start}/>
    }
    if not my_puzzles.listed.is_empty() { <hr/> }
    for i, puzzle in my_puzzles.listed key i {
      <CopyItem title={puzzle.draft.title} start={puzzle.start}/>
    }
  </menus.Menu>
}

view CopyItem(title: Str, start: World) {
  <menus.MenuItem on.click={bench.replace_with(Draft { title, design: Design.copy_of(start) })}>
    "Copy of {title}"
  </menus.MenuItem>
}
