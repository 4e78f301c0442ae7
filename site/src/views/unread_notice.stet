// The offer of the saved text that couldn't be read.
import ../state/unread

pub view UnreadNotice() {
  if unread.texts.is_empty() { return }
  <div class="alert warning unread" role="alert">
    <p>
      <b>"{unread.texts.size.with_noun("saved scene", "saved scenes")} couldn't be read."</b>
      " The text stays in this browser until you discard it."
    </p>
    <button class="small" on.click={unread.download()}>"Download the text"</button>
    <button class="small" on.click={unread.discard()}>"Discard it for good"</button>
  </div>
}
