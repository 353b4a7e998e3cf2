import text_search
import widgets/combobox { Combobox }
import ../rules/vessel { Vessel }
import ../workspace { change_vessel }
import ./decoration { Decoration }
import ./features { BaseFields, Grooves, RimFields, Survival }
import ./plate_start { PlateStart }
import ./readings { Readings }

pub view VesselForm(vessel: Vessel) {
  <div class="vessel-form">
    <section><Description vessel={vessel}/><PlateStart vessel={vessel}/></section>
    <Readings vessel={vessel}/>
    <section>
      <h3>"Rim and base"</h3>
      <RimFields vessel={vessel}/>
      <BaseFields base={vessel.base}/>
    </section>
    <section><h3>"Surviving extent"</h3><Survival vessel={vessel}/></section>
    <section><h3>"Grooves"</h3><Grooves grooves={vessel.grooves}/></section>
    <section><h3>"Decoration"</h3><Decoration vessel={vessel}/></section>
  </div>
}

view Description(vessel: Vessel) {
  live fabrics = Set.of(workspace.current.entries.map(entry => entry.vessel.fabric))
  live suggested = @fabrics.keys().filter(
    fabric => not fabric.is_blank()
      and fabric != vessel.fabric
      and text_search.contains(fabric, vessel.fabric)
  )

  fn set_fabric(fabric: Str) { change_vessel(it => it.fabric = fabric, typing_in: :fabric) }

  <div class="fields">
    <label>
      "Form"
      <input
        id="form"
        value={vessel.form}
        on.input={change_vessel(it => it.form = value, typing_in: :form)}
      />
    </label>
    <label>
      "Fabric"
      <Combobox
        text={vessel.fabric}
        options={@suggested}
        on.input={set_fabric(value)}
        on.pick={set_fabric(value)}
      >
        view row(fabric) { {fabric} }
      </Combobox>
    </label>
  </div>
  <div class="fields">
    <label class="context">
      "Context"
      <input
        value={vessel.context}
        on.input={change_vessel(it => it.context = value, typing_in: :context)}
      />
    </label>
    <label>
      "Notes"
      <input
        value={vessel.notes}
        on.input={change_vessel(it => it.notes = value, typing_in: :notes)}
      />
    </label>
  </div>
}
