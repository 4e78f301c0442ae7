// The warning that the browser hasn't stored the latest changes. It can't be dismissed.
import ../state/saving

pub view UnsavedNotice() {
  if not saving.is_unsaved { return }
  <div class="pinned">
    <p class="alert danger unsaved" role="alert">
      <span>
        <b>"Your latest changes aren't saved."</b>
        " This browser's storage is full or blocked, and the page tries again at each edit."
        " Exporting a scene keeps it: choose Export, and then “Scene, to edit later”."
      </span>
    </p>
  </div>
}
