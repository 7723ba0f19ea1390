// Fields for whole numbers, which take their limits from the number's type.
import json { Json }
import widgets/toasts

// An entry is read just as a saved number is, so one that's out of range gets its type's message.
pub view NumberField<T: Json + Copy + Owned>(label: Str, amount: T, on.enter: T) {
  fn accept(text: Str) {
    number = text.trim().to_int() else return refuse(label, "Enter a whole number.")
    valid = json.decode<T>("{number}") catch error { return refuse(label, "{error}") }
    on.enter(valid)
  }

  <input
    inputmode="numeric"
    aria-label={label}
    value={json.encode(amount)}
    on.change={accept(value)}
  />
}

pub fn refuse(label: Str, advice: Str) {
  toasts.show("{label} wasn't changed. {advice}", kind: :warning)
}

pub view Millimetres<T: Json + Copy + Owned>(label: Str, amount: T, on.enter: T) {
  <label>
    {label}
    <span class="input">
      <NumberField label={label} amount={amount} on.enter={on.enter(value)}/>
      <span class="muted">"mm"</span>
    </span>
  </label>
}
