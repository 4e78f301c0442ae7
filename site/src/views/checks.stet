// A strip for each branch, which has the verdict on a skip from each of its boundaries.
import icons { Icon }
import ../rules/audit { Check, Method, Verdict }
import ../rules/players { Access }
import ../rules/wording
import ../state/checking { Strip }
import ../state/document
import ../state/preview

table describe(verdict: Verdict) -> Str {
  :same    => "same as watching"
  :asks    => "must ask"
  :differs => "different"
}

fn count(verdict: Verdict) -> Int {
  checking.strips.sum(strip => strip.checks.count(check => check.verdict == verdict))
}

pub view Tally() {
  <header>
    <h2>"Every place to skip"</h2>
    <ul class="tally" aria-label="Skip points">
      for verdict in Verdict.all {
        <li><i class={verdict.name}></i> "{count(verdict)} {describe(verdict)}"</li>
      }
    </ul>
    <div class="segmented" role="group" aria-label="Way of skipping to check">
      for method in Method.all {
        <button
          class="small"
          aria-pressed={checking.method == method}
          data-tip={method.meaning}
          on.click={checking.choose_method(method)}
        >
          {method.label}
        </button>
      }
    </div>
  </header>
}

// More strips than this would push the tracks out of sight, so the rest wait to be asked for.
const usual_strips = 6

pub view Strips(scale: F64) {
  var shows_all = false

  <div class="strips">
    for at, strip in checking.strips key at {
      if @shows_all or at < usual_strips or strip.picks == preview.picks {
        <BranchStrip strip={strip} scale={scale}/>
      }
    }
    if checking.strips.size > usual_strips {
      <button class="link more" on.click={@shows_all = not @shows_all}>
        if @shows_all { "Show fewer branches" } else { "Show all {checking.strips.size} branches" }
      </button>
    }
  </div>
}

view BranchStrip(strip: Strip, scale: F64) {
  live name = wording.branch_name(document.scene, strip.picks)
  live is_showing = strip.picks == preview.picks

  <div class="timeline-row strip" class.showing={@is_showing}>
    <div class="row-head">
      <button
        class="plain branch"
        aria-label="Show {@name}"
        aria-pressed={@is_showing}
        data-tip={@name}
        on.click={preview.show_branch(strip.picks)}
      >
        <span>{@name}</span>
      </button>
      if lock_text(strip.access) is some(text) {
        <small class="lock" class.impossible={strip.access is :impossible} data-tip={text}>
          <Icon name={icons.lock}/>
          <span>{text}</span>
        </small>
      }
    </div>
    <div class="points">
      for at, check in strip.checks key at {
        <button
          class="plain point {check.verdict.name}"
          class.waiting={check.at.waiting_at is not none}
          tabindex="-1"
          aria-label="{@name}, {caption(check)}"
          data-tip={caption(check)}
          style.left="{F64(check.at.time) * scale}px"
          style.width="{F64(check.until - check.at.time) * scale}px"
          on.click={preview.go_to(strip.picks, check.at)}
        ></button>
      }
    </div>
  </div>
}

fn lock_text(access: Access) -> Text? {
  match access {
    :open => none
    :locked(lock) => "Needs {wording.need_text(document.scene, lock.need)}"
    :impossible => "No player can take this"
  }
}

fn caption(check: Check) -> Text {
  place = if check.at.waiting_at is none { "from" } else { "at the choice at" }
  "{place} {wording.seconds(check.at.time)}: {describe(check.verdict)}"
}
