import editing { Draft }
import ../../share/amounts { Amount, Unit }
import ./layout { Field }

// A number, and a choice of `units` beside it.
pub view AmountFields(label: Str, units: [Unit], edit amount: Draft<Amount>) {
  <div class="field-pair">
    <Field label={label} inputmode="decimal" value={edit @amount.quantity} required/>
    <div>
      <label>
        "Unit"
        <select value={edit @amount.unit}>
          for unit in units key unit { <option value={unit.name}>{unit.label}</option> }
        </select>
      </label>
    </div>
  </div>
}
