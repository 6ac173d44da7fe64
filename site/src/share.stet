// The link that sends a replay to a friend.
import browser
import widgets/dialog { Dialog }
import ./rules/game { Game }
import ./rules/link { most_gusts, write_link }
import ./visit

pub view Share(game: Game, on.close) {
  var page = "{window.origin}{window.location.pathname}"
  var outcome = ""
  live link = write_link(game).map(gusts => "{@page}{visit.place.address()}&replay={gusts}")

  fn copy_link(link: Text) {
    is_copied = await Clipboard.write(link)
    @outcome = if is_copied {
      "Copied."
    } else {
      "This browser wouldn't copy it. Select it instead."
    }
  }

  <Dialog class="share" aria-label="Share this replay" on.close={on.close()}>
    <h2>"Share this replay"</h2>
    if @link is some(link) {
      <textarea
        aria-label="Link"
        readonly
        autofocus
        value={link}
        on.mount={element.select()}
      ></textarea>
      <p role="status">{@outcome}</p>
    } else {
      <p>"This game is too long to share. A link holds up to {most_gusts} gusts."</p>
    }
    <footer>
      <button on.click={on.close()}>"Close"</button>
      if @link is some(link) {
        <button class="primary" on.click={await copy_link(link)}>"Copy link"</button>
      }
    </footer>
  </Dialog>
}
