// The part of the form for a vessel's bands of decoration.
import ../rules/bands
import ../rules/vessel { Band, Motif, Span, Vessel }
import ../workspace { change_vessel }
import ./form_fields { Length, Level, Remove }

pub view Decoration(vessel: Vessel) {
  // A new band covers nothing until she says so.
  fn add() {
    lowest = vessel.lowest_height() else 0
    change_vessel(it => it.bands.push(Band { span: Span { from: lowest, to: lowest } }))
  }

  if not vessel.bands.is_empty() {
    <p class="hint">
      "Each band lies between two heights. A repeat's Width goes round the pot, and its Height straight down."
    </p>
  }
  for index, band in vessel.bands key index { <BandFields band={band} index={index}/> }
  <button on.click={add()}>"Add a band"</button>
}

view BandFields(band: Band, index: Int) {
  name = "Band {index + 1}"
  scale = workspace.current.scale
  times = bands.coarseness(band, scale)

  <div
    class="band"
    class.found={workspace.found == :band(index)}
    on.focusin={workspace.pick_out(:band(index))}
  >
    <div class="fields">
      <label>
        {name}
        <select
          id="band-{index}"
          value={band.kind}
          on.change={change_vessel(it => it.bands[index].kind = value)}
        >
          for kind in Motif.all { <option value={kind.name}>{kind.label}</option> }
        </select>
      </label>
      <Remove name="band {index + 1}" on.click={change_vessel(it => _ = it.bands.remove(index))}/>
    </div>
    <div class="fields">
      <Level
        name="From"
        aria-label="{name} from"
        value={band.span.from}
        on.change={change_vessel(it => it.bands[index].span.from = value)}
      />
      <Level
        name="To"
        aria-label="{name} to"
        value={band.span.to}
        on.change={change_vessel(it => it.bands[index].span.to = value)}
      />
      <Length
        name="Width"
        aria-label="{name} width"
        value={band.width}
        on.change={change_vessel(it => it.bands[index].width = value)}
      />
      if band.kind != :wavy {
        <Length
          name="Height"
          aria-label="{name} height"
          value={band.height}
          on.change={change_vessel(it => it.bands[index].height = value)}
        />
      }
    </div>
    if times > 1 and not band.is_ignored() {
      <p class="hint" role="status">
        "It's drawn {times} times coarser, so that it doesn't print as a blot at {scale.label()}."
      </p>
    }
  </div>
}
