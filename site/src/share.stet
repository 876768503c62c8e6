// A puzzle's link, and a button that copies it.
import browser
import icons { Icon }
import router
import widgets/dialog
import ./rules/link
import ./rules/made { Made }

pub view Share(puzzle: Made, on.close) {
  var page_address = "{window.origin}{router.url.cut('#').0.cut('?').0}"
  var outcome = ""
  live address = "{@page_address}#{link.write(puzzle)}"

  action copy_link() {
    skip if running

    was_copied = await Clipboard.write(@address)
    @outcome = if was_copied { "Copied." } else { "That didn't work, so copy it from the box." }
  }

  <dialog.Dialog class="share" aria-label="Share" on.close={on.close()}>
    <h2>{puzzle.draft.title}</h2>
    <p>"Send this link to a friend. It holds the whole puzzle, with par {puzzle.par()}."</p>
    <input aria-label="Link" readonly value={@address}/>
    <footer>
      <p role="status">{@outcome}</p>
      <button on.click={on.close()}>"Done"</button>
      <button class="primary" autofocus on.click={copy_link()}>
        <Icon name={icons.link}/>"Copy link"
      </button>
    </footer>
  </dialog.Dialog>
}
