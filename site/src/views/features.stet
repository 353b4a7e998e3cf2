// The parts of the form for a vessel's rim, base, grooves and surviving extent.
import ../rules/vessel { Base, BaseKind, Groove, Height, Radius, Rim, Span, Vessel }
import ../workspace { change_vessel }
import ./form_fields { Length, Level, Remove }

pub view RimFields(vessel: Vessel) {
  is_uncounted =
    vessel.rim != :missing and vessel.rim_percent is not none and not vessel.has_surviving_rim()

  <div class="fields">
    <label>
      "Rim"
      <select value={vessel.rim} on.change={change_vessel(it => it.rim = value)}>
        for rim in Rim.all { <option value={rim.name}>{rim.label}</option> }
      </select>
    </label>
    if vessel.rim != :missing {
      <label>
        "Rim surviving (%)"
        <input
          inputmode="numeric"
          aria-describedby={if is_uncounted { "rim-hint" } else { none }}
          value={vessel.rim_percent}
          on.change={change_vessel(it => it.rim_percent = value)}
        />
      </label>
    }
  </div>
  if is_uncounted {
    <p id="rim-hint" class="hint" role="status">
      "This percentage isn't counted in the EVEs, since no sherd reaches the rim."
    </p>
  }
}

pub view BaseFields(base: Base) {
  <div class="fields" class.found={workspace.found == :base} on.focusin={workspace.pick_out(:base)}>
    <label>
      "Base"
      <select id="base" value={base.kind} on.change={change_vessel(it => it.base.kind = value)}>
        for kind in BaseKind.all { <option value={kind.name}>{kind.label}</option> }
      </select>
    </label>
    if base.kind != :missing {
      <Length
        name="Floor"
        value={base.floor}
        on.change={change_vessel(it => it.base.floor = value)}
      />
    }
    if base.kind is :domed | :foot_ring {
      <Length
        name="Raised by"
        value={base.recess}
        on.change={change_vessel(it => it.base.recess = value)}
      />
    }
    if base.kind == :foot_ring {
      <Length
        name="Ring width"
        value={base.ring_width}
        on.change={change_vessel(it => it.base.ring_width = value)}
      />
    }
  </div>
}

pub view Grooves(grooves: List<Groove>) {
  var top: Height? = none

  // Grooves on one pot were usually made with one tool, so a new one is the size of the last.
  fn add() -> Bool {
    level = @top else return false
    change_vessel(it => it.grooves.push(Groove {
      ..(grooves.last() else Groove { top: level }),
      top: level,
    }))

    @top = none
    true
  }

  for index, groove in grooves key index {
    <div
      class="fields"
      class.found={workspace.found == :groove(index)}
      on.focusin={workspace.pick_out(:groove(index))}
    >
      <Level
        id="groove-{index}"
        name="Top of groove {index + 1}"
        value={groove.top}
        on.change={change_vessel(it => it.grooves[index].top = value)}
      />
      <Length
        name="Width {index + 1}"
        value={groove.width}
        on.change={change_vessel(it => it.grooves[index].width = value)}
      />
      <Length
        name="Depth {index + 1}"
        value={groove.depth}
        on.change={change_vessel(it => it.grooves[index].depth = value)}
      />
      <Remove
        name="groove {index + 1}"
        on.click={change_vessel(it => _ = it.grooves.remove(index))}
      />
    </div>
  }

  // Without a reset, the browser would mark the emptied field as a mistake.
  <form class="fields" on.submit={if add() { form.reset() }}>
    <input
      aria-label="Next groove's height"
      placeholder="Height of its top edge"
      required
      value={edit @top}
    />
    <button>"Add groove"</button>
  </form>
}

pub view Survival(vessel: Vessel) {
  <label>
    <input
      type="checkbox"
      role="switch"
      checked={vessel.extent != :whole}
      on.change={change_vessel(
        it => it.extent = if checked { :parts([it.upper_half()]) } else { :whole }
      )}
    />
    "Part of this profile is reconstructed"
  </label>
  if vessel.extent is :parts(spans) {
    <p class="hint">"Give the heights that each sherd covers. All the rest is dashed."</p>
    for index, span in spans key index {
      <div class="fields">
        <Level
          name="Sherd {index + 1} from"
          value={span.from}
          on.change={change_spans(it => it[index].from = value)}
        />
        <Level
          name="Sherd {index + 1} to"
          value={span.to}
          on.change={change_spans(it => it[index].to = value)}
        />
        <Remove name="sherd {index + 1}" on.click={change_spans(it => _ = it.remove(index))}/>
      </div>
    }
    // A new sherd covers nothing until she says so.
    lowest = vessel.lowest_height() else 0
    <button on.click={change_spans(it => it.push(Span { from: lowest, to: lowest }))}>
      "Add a sherd"
    </button>
    if vessel.base.kind != :missing { <LostFloor radius={vessel.base.lost_within}/> }
  }
}

view LostFloor(radius: Radius?) {
  <div class="fields" class.found={workspace.found == :base} on.focusin={workspace.pick_out(:base)}>
    <label>
      "Floor lost within radius"
      <input
        inputmode="decimal"
        aria-describedby="lost-floor-hint"
        value={radius}
        on.change={change_vessel(it => it.base.lost_within = value)}
      />
    </label>
  </div>
  <p id="lost-floor-hint" class="hint">
    "In millimeters, with 0 for a whole floor. If it's blank, the floor is a guess unless a sherd reaches the last reading."
  </p>
}

fn change_spans(make_change: fn(edit List<Span>)) {
  change_vessel(it => if edit it.extent is :parts(spans) { make_change(edit spans) })
}
