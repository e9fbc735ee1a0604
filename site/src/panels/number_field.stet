// Fields for numbers that have limits. Each says why if it refuses one.
import editing { Draft }
import widgets/toasts

// An amount is a whole number of steps, such as millimeters, and is shown in the unit.
pub table Unit | suffix: Str | steps: F64 | is_whole: Bool {
  meters       | " m"        | 1000.0     | false
  whole_meters | " m"        | 1.0        | true
  degrees      | "°"         | 10.0       | false
  count        | ""          | 1.0        | true
}

fn Unit.amount_of(self, typed: F64, low: Int, high: Int) -> Int? {
  if @is_whole and typed != typed.round() { return none }
  (typed * @steps).round().to_int(low, high)
}

fn Unit.range(self, low: Int, high: Int) -> Text { "{F64(low) / @steps} to {F64(high) / @steps}" }

fn Unit.limits(self, low: Int, high: Int) -> Text {
  kind = if @is_whole { "a whole number from " } else { "" }
  "Enter {kind}{@range(low, high)}{@suffix}."
}

// This one changes the design at once, so after a refusal it shows the design's number again.
pub view NumberField(
  label: Str,
  amount: Int,
  low: Int,
  high: Int,
  on.set: Int,
  unit: Unit = :meters,
  hides_label: Bool = false,
) {
  var refusal: Text? = none

  task forget_refusal {
    restart on amount, low, high

    @refusal = none
  }

  fn enter(typed: F64) {
    @refusal = none
    if unit.amount_of(typed, low, high) is some(good) { return on.set(good) }
    @refusal = unit.limits(low, high)

    // The click that ended the entry may also take this field, and its message, off the screen.
    toasts.show("{label} wasn’t changed. {unit.limits(low, high)}", kind: :warning)
  }

  <Labeled label={if hides_label { "" } else { label }} unit={unit} refusal={@refusal}>
    // A phone's decimal keypad has no minus sign.
    <input
      inputmode={if low < 0 { "text" } else { "decimal" }}
      aria-label={label}
      value={F64(amount) / unit.steps}
      on.change={enter(value)}
    />
  </Labeled>
}

// A number that waits for a button. It keeps just what was typed, even if that is refused, so there
// is no older number for the button to use.
pub type Entry {
  label: Text,
  unit: Unit,
  low: Int,
  high: Int,
  typed: Draft<F64>,
  refusal: Text? = none,
}

pub fn Entry.new(label: Str, amount: Int, low: Int, high: Int, unit: Unit = :meters) -> Entry {
  Entry { label, unit, low, high, typed: Draft.of(F64(amount) / unit.steps) }
}

pub fn Entry.amount(self) -> Int? { @unit.amount_of(try @typed.value(), @low, @high) }

// Gives the amount, or else has its field say why there is none.
pub fn Entry.check(edit self) -> Int? {
  if @typed.value() is none {
    @refusal = "Enter just a number, {@unit.range(@low, @high)}."
  } else if @amount() is none {
    @refusal = @unit.limits(@low, @high)
  }

  @amount()
}

pub view EntryField(edit entry: Entry) {
  fn leave() {
    _ = @entry.check()
    if @entry.refusal is some(why) {
      toasts.show("{@entry.label} can’t be used. {why}", kind: :warning)
    }
  }

  <Labeled label={@entry.label} unit={@entry.unit} refusal={@entry.refusal}>
    <input
      inputmode="decimal"
      aria-label={@entry.label}
      value={edit @entry.typed}
      on.input={@entry.refusal = none}
      on.change={leave()}
    />
  </Labeled>
}

view Labeled(label: Str, unit: Unit, refusal: Text?, children: view()) {
  <label class="number-field">
    if not label.is_empty() { {label} }
    <span class="input">children()<span aria-hidden="true">{unit.suffix.trim()}</span></span>
    if refusal is some(why) { <small class="danger" role="alert">{why}</small> }
  </label>
}
