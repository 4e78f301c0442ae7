// The panel that says what a skip at the playhead would do.
import icons { Icon }
import extra/data_table
import ../rules/audit { Method }
import ../rules/report { Pending, Row }
import ../rules/wording
import ../state/checking
import ../state/document
import ../state/preview
import ./figure { ThingIcon }

pub view SkipReport() {
  <section class="report" aria-labelledby="report-title">
    <header>
      <h2 id="report-title">
        if preview.is_over {
          "The scene is over"
        } else {
          "A skip at {wording.seconds(preview.playhead.tick())}"
        }
      </h2>
      match preview.comparison.verdict() {
        :same => <span class="badge success"><Icon name={icons.check}/> "Same as watching"</span>
        :asks => <span class="badge warning">"Has to stop and ask"</span>
        :differs => <span class="badge danger">"Differs from watching"</span>
      }
    </header>
    <PendingChoices/>
    <StillToApply/>
    <AlreadyDone/>
    <Endings/>
  </section>
}

view PendingChoices() {
  live pending =
    report.pending_choices(preview.audit, preview.played, preview.comparison.list.picks)

  if @pending.is_empty() { return }
  <div>
    <h3>"Choices to come"</h3>
    <ul class="choices">
      for it in @pending {
        <li class.must-ask={it.ruling == :must_ask}>
          <Icon name={icons.split}/>
          <span>
            "{wording.label_of(document.scene, it.choice)} " <small>{ruling_text(it)}</small>
          </span>
        </li>
      }
    </ul>
  </div>
}

fn ruling_text(pending: Pending) -> Text {
  option = wording.option_label(document.scene, pending.option)
  match pending.ruling {
    :by_default => "“{option}”, by default"
    :by_fallback(lock) => {
      default = wording.option_label(document.scene, lock.option)
      need = wording.need_text(document.scene, lock.need)
      "“{option}”, the fallback. “{default}” needs {need}, and would be locked."
    }
    :by_player => "“{option}”, as the player answered"
    :any_will_do => "Every answer ends the same"
    :must_ask => "No default. What follows supposes “{option}”."
  }
}

view StillToApply() {
  live now = document.script.watch_until(preview.played, document.start, preview.picks).world
  live entries = report.entries(document.scene, preview.comparison.list.changes, @now)
  live undone = if preview.is_over {
    []
  } else {
    report.overrides_of(document.scene, preview.comparison.list.undo)
  }

  <div>
    <h3>"Must still apply"</h3>
    if @entries.is_empty() and @undone.is_empty() {
      <p class="muted">"Nothing. From here, a skip only has to end the scene."</p>
    }
    <ul class="to-apply">
      for at, entry in @entries key at {
        <li class.muted={entry.is_already_so}>
          <ThingIcon thing={entry.thing}/>
          if entry.is_already_so {
            <span><s>{entry.text}</s> " (already so)"</span>
          } else {
            {entry.text}
          }
        </li>
      }
      for override in @undone {
        <li class="undo"><Icon name={icons.undo_2}/> {report.undo_text(override)}</li>
      }
    </ul>
  </div>
}

view AlreadyDone() {
  live done = preview.started_clips.filter(clip => clip.event is :switch(_) | :transfer(_))

  if @done.is_empty() { return }
  <div>
    <h3>"Already done, so not repeated"</h3>
    <p class="done">{@done.map(clip => wording.clip_label(document.scene, clip)).join(" · ")}</p>
  </div>
}

view Endings() {
  live rival: Method = if checking.method == :replay { :replay } else { :cut }

  // Once the scene is over there's nothing left to cut.
  live other = if preview.is_over {
    preview.state
  } else {
    preview.audit.compare(preview.played, preview.picks, @rival).skipped
  }

  live rows =
    report.rows(document.scene, preview.comparison.watched, preview.comparison.skipped, @other)
  live columns = [
    data_table.column("name", "What", sortable: false, width: 96, cell_class: "wrap"),
    data_table.column("watched", "Watched", sortable: false, width: 74),
    data_table.column("skipped", "Skipped", sortable: false, width: 74),
    data_table.column("other", @rival.label, sortable: false, width: 78),
  ]
  live table = data_table.table(@rows, row => row.id, @columns, is_paged: false)

  <div>
    <h3>"How the scene ends"</h3>
    <data_table.Table table={@table} label="How the scene ends" cards={false} class="endings">
      view cell(row, field) {
        <Cell row={row} field={field} text={@table.cell_text(row, field)}/>
      }
    </data_table.Table>
    <p class="muted">
      <small>"{@rival.meaning} Red is what that would get wrong."</small>
    </p>
  </div>
}

view Cell(row: Row, field: Str, text: Str) {
  if field != "name" and text != row.watched {
    <mark>{text} <span class="sr-only">" (wrong)"</span></mark>
  } else {
    {text}
  }
}
