// A field for a number that has limits. It keeps its last good value, and says why if it refuses
// one.
import widgets/toasts

// An amount is a whole number of steps, such as millimeters, and is shown in the unit.
pub table Unit | suffix: Str | steps: F64 | is_whole: Bool {
  meters       | " m"        | 1000.0     | false
  whole_meters | " m"        | 1.0        | true
  degrees      | "°"         | 10.0       | false
  count        | ""          | 1.0        | true
}

fn Unit.amount_of(self, typed: F64, low: Int, high: Int) -> Int? {
  if @is_whole and typed != typed.round() { return none }
  (typed * @steps).round().to_int(low, high)
}

fn Unit.limits(self, low: Int, high: Int) -> Text {
  kind = if @is_whole { "a whole number from " } else { "" }
  "Enter {kind}{F64(low) / @steps} to {F64(high) / @steps}{@suffix}."
}

pub view NumberField(
  label: Str,
  amount: Int,
  low: Int,
  high: Int,
  on.set: Int,
  unit: Unit = :meters,
  hides_label: Bool = false,
) {
  var is_refused = false

  task forget_refusal {
    restart on amount, low, high

    @is_refused = false
  }

  fn enter(typed: F64) {
    entered = unit.amount_of(typed, low, high)
    @is_refused = entered is none
    if entered is some(good) { return on.set(good) }

    // The click that ended the entry may also take this field, and its message, off the screen.
    toasts.show("{label} wasn’t changed. {unit.limits(low, high)}", kind: :warning)
  }

  <label class="number-field">
    if not hides_label { {label} }
    <span class="input">
      // A phone's decimal keypad has no minus sign.
      <input
        inputmode={if low < 0 { "text" } else { "decimal" }}
        aria-label={label}
        value={F64(amount) / unit.steps}
        on.change={enter(value)}
      />
      <span aria-hidden="true">{unit.suffix.trim()}</span>
    </span>
    if @is_refused {
      <small class="danger" role="alert">{unit.limits(low, high)}</small>
    }
  </label>
}
