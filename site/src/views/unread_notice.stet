// The offer of the saved text that couldn't be read.
import ../state/document
import ../state/library

pub view UnreadNotice() {
  if document.unread.is_empty() { return }
  <div class="alert warning unread" role="alert">
    <p>
      <b>"{document.unread.size.with_noun("saved scene", "saved scenes")} couldn't be read."</b>
      " The text stays in this browser until you discard it."
    </p>
    <button class="small" on.click={library.download_unread()}>"Download the text"</button>
    <button class="small" on.click={document.discard_unread()}>"Discard it for good"</button>
  </div>
}
