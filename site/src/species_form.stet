// The office's form for adding a species to a trip.
import widgets/dialog
import ../../src/hold
import ../../src/state { CartonWeight, Name }
import ./layout { Field }
import ./tries

// A start for the form. Every vessel grades a little differently, so all of it can be changed.
table Usual | label: Str          | kg: Str | grades: Str {
  cod       | "Cod"               | "25"    | "6+ kg\n4–6 kg\n2.5–4 kg\n1–2.5 kg\nUnder 1 kg"
  haddock   | "Haddock"           | "25"    | "2+ kg\n0.8–2 kg\nUnder 0.8 kg"
  saithe    | "Saithe"            | "25"    | "2.3+ kg\n1.2–2.3 kg\nUnder 1.2 kg"
  redfish   | "Redfish"           | "22"    | "700+ g\n500–700 g\n300–500 g\nUnder 300 g"
  halibut   | "Greenland halibut" | "22"    | "3+ kg\n2–3 kg\n1–2 kg\nUnder 1 kg"
  prawns    | "Prawns"            | "5"     | "50–70 per kg\n70–90 per kg\n90–120 per kg\n120+ per kg"
}

pub view AddSpeciesDialog(trip_id: Text, on.close) {
  var usual: Usual? = none

  fn add(name: Name, carton_kg: CartonWeight, grades: Text) {
    await tries.send([name, "{carton_kg}", grades], () => {
      _ = await Server.hold.add_species(trip_id, name, carton_kg, grades)
    })
  }

  <dialog.Dialog aria-label="Add a species" class="stack" on.close={on.close()}>
    <h2>"Add a species"</h2>
    <div class="row" role="group" aria-label="Start from a usual species">
      for choice in Usual.all {
        <button class="small" aria-pressed={@usual == choice} on.click={@usual = choice}>
          {choice.label}
        </button>
      }
    </div>
    // allow(unchecked-edit): it adds a species, and the fields only start from a suggestion.
    <form
      key={@usual?.name else ""}
      on.submit={
        await add(form)
        on.close()
      }
    >
      <Field label="Species" name="name" value={@usual?.label else ""} required/>
      <Field
        label="Kilos in a carton"
        name="carton_kg"
        inputmode="decimal"
        value={@usual?.kg else ""}
        required
      />
      <div>
        <label>
          "Size grades"
          <textarea
            name="grades"
            aria-label="Size grades"
            rows="5"
            value={@usual?.grades else ""}
            required
          ></textarea>
          <small>
            "One on each line, with the biggest fish first. They can't be changed later, so list any that may turn up."
          </small>
        </label>
      </div>
      <footer>
        <button type="button" on.click={on.close()}>"Cancel"</button>
        <button class="primary">"Add it"</button>
      </footer>
    </form>
  </dialog.Dialog>
}
