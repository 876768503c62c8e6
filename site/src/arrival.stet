// Opens the link in the page's address, or says why it can't.
import router
import widgets/dialog
import ./my_puzzles
import ./navigation
import ./rules/link { Damaged }
import ./rules/made { Flaw }

pub view Arrival() {
  var refusal: Text? = none

  task follow_link {
    restart on router.fragment()

    code = router.fragment()
    if code.is_empty() { return }

    // Left in the address, the link would be opened again at every reload.
    router.replace(Href.on_this_site(router.url.cut('#').0) else "/")
    @refusal = none
    puzzle = link.open(code) catch e {
      @refusal = match e {
        Damaged(_) => "This link is damaged or incomplete, so ask for it to be sent again."
        Flaw(:breaks_a_rule) => "This link's puzzle breaks a rule of the workshop."
        Flaw(:unsolved) => "This link's solution doesn't end in a reunion."
      }

      return
    }

    my_puzzles.add(puzzle)
    navigation.open_made(puzzle)
  }

  sentence = @refusal else return

  <dialog.AlertDialog aria-label="Link refused" on.close={@refusal = none}>
    <p role="alert">{sentence}</p>
    <div class="confirm-buttons"><button on.click={@refusal = none}>"Close"</button></div>
  </dialog.AlertDialog>
}
