// The fields for a choice: its question, its answers and their needs, and the one that a skip
// takes.
import icons { Icon }
import ../rules/report
import ../rules/scene { Choice, max_options, min_options }
import ../rules/wording
import ../rules/world { Id }
import ../state/document
import ../state/selection { set_event }
import ./icon_button { IconButton }
import ./need_fields { NeedFields }

pub view ChoiceFields(id: Id, choice: Choice) {
  fn rename(at: Size, label: Str) {
    var renamed = choice
    renamed.options[at].label = label
    set_event(:choice(renamed), field: "answer {at}")
  }

  <input
    id="words"
    aria-label="Question"
    placeholder="What's the question?"
    value={choice.prompt}
    on.input={set_event(:choice(Choice { ..choice, prompt: value }), field: "prompt")}
  />
  <div class="answers">
    for at, option in choice.options {
      <div class="answer">
        <input
          aria-label="Answer {at + 1}"
          placeholder="Answer {at + 1}"
          value={option.label}
          on.input={rename(at, value)}
        />
        if choice.options.size > min_options {
          <IconButton
            label="Delete answer {at + 1}"
            icon={icons.x}
            on.click={selection.remove_option(option.id)}
          />
        }
      </div>
      <NeedFields option={option} title="Answer {at + 1}"/>
    }
    if choice.options.size < max_options {
      <button class="link" on.click={selection.add_option()}>"Add an answer"</button>
    }
  </div>
  <label>
    "A skip answers"
    <select
      value={choice.default}
      on.change={set_event(:choice(Choice { ..choice, default: value }))}
    >
      <option value="">"No default"</option>
      for option in choice.options {
        <option value={option.id}>{wording.option_label(document.scene, option.id)}</option>
      }
    </select>
  </label>
  if choice.options.any(option => choice.default == option.id and option.need is not none) {
    <FallbackField choice={choice}/>
  }
  if document.audit.marks.get(id) is some(mark) {
    if mark.fork is some(fork) {
      <Stakes what="the ending" items={report.stakes(document.scene, fork)}/>
    }
    if mark.sway is some(sway) {
      <Stakes what="what a later choice needs" items={[report.sway_text(document.scene, sway)]}/>
    }
  } else if choice.default is none {
    <p class="muted">"Every answer ends the same way, so this needs no default."</p>
  }
}

view FallbackField(choice: Choice) {
  free = choice.free_options()
  first = free.first() else return

  <label>
    "If that's locked"
    <select
      value={choice.fallback}
      on.change={set_event(:choice(Choice { ..choice, fallback: value }))}
    >
      <option value="">
        "{wording.option_label(document.scene, first.id)} (first with no need)"
      </option>
      for option in free {
        <option value={option.id}>{wording.option_label(document.scene, option.id)}</option>
      }
    </select>
  </label>
}

view Stakes(what: Str, items: List<Text>) {
  <div class="stakes">
    <b>"Pick a default. The answer changes {what}:"</b>
    <ul>
      for at, item in items key at { <li>{item}</li> }
    </ul>
  </div>
}
