// Turns a group into a correction stage, and says what share of which errors it removes.
import icons { Icon }
import ../rules/budget { Kind }
import ../rules/corrections { Correction, Target }
import ../rules/editing
import ../rules/entries
import ../rules/tree
import ../rules/units { Id, Share }
import ../wording
import ../workspace
import ./controls { NumberField }

const first_share = 50

pub view CorrectionEditor(id: Id, kind: Kind) {
  <section>
    <label>
      <input
        type="checkbox"
        role="switch"
        checked={kind is :stage(_)}
        on.change={set_correcting(id, checked)}
      />
      "Corrects errors beneath it"
    </label>
    if kind is :stage(correction) {
      for target, share in correction.shares key target {
        <ShareField stage={id} target={target} share={share}/>
      }
      <TargetPicker stage={id} correction={correction}/>
    }
  </section>
}

view ShareField(stage: Id, target: Target, share: Share) {
  name = wording.target(workspace.budget, target)

  <div class="share">
    <span class="target">
      {name}
      if target is :contribution(id) and not workspace.budget.is_within(id, stage) {
        <small class="warning">"No effect, since it isn't beneath this stage"</small>
      }
    </span>
    <span class="input">
      <NumberField
        subject="Share"
        inputmode="decimal"
        aria-label="Share removed from {name}"
        number={share}
        bounds={entries.shares}
        on.enter={set_share(stage, target, value)}
      />
      <span>"% off"</span>
    </span>
    <button
      class="ghost icon small"
      aria-label="Stop correcting {name}"
      on.click={set_share(stage, target, none)}
    >
      <Icon name={icons.x}/>
    </button>
  </div>
}

view TargetPicker(stage: Id, correction: Correction) {
  targets = tree.targets_for(workspace.budget, stage).filter(it => not correction.shares.has(it))
  unpicked: Int? = none

  if targets.is_empty() { return }
  <select
    aria-label="Errors to correct"
    value={unpicked}
    on.change={if value is some(i) { set_share(stage, targets[i], first_share) }}
  >
    <option value="">"Choose errors to correct…"</option>
    for i, target in targets key i {
      <option value={i}>{wording.target(workspace.budget, target)}</option>
    }
  </select>
}

fn set_correcting(id: Id, is_correcting: Bool) {
  kind = if is_correcting { Kind.stage(Correction {}) } else { Kind.group }
  workspace.change(it => editing.set_kind(edit it, id, kind))
}

fn set_share(stage: Id, target: Target, share: Share?) {
  workspace.change(it => editing.set_share(edit it, stage, target, share))
}
