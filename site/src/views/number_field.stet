// Fields for whole numbers, which take their limits from the number's type.
import json { Json }
import widgets/toasts

// An entry is read just as a saved number is, so one that's out of range gets its type's message.
pub view NumberField<T: Json + Copy + Owned>(label: Str, amount: T, on.enter: T) {
  fn accept(text: Str) {
    number = text.trim().to_int() else return refuse(label, "Enter a whole number.")
    valid = json.decode<T>("{number}") catch error { return refuse(label, "{error}") }
    on.enter(valid)
  }

  <input
    inputmode="numeric"
    aria-label={label}
    value={json.encode(amount)}
    on.change={accept(value)}
  />
}

pub fn refuse(label: Str, advice: Str) {
  toasts.show("{label} wasn't changed. {advice}", kind: :warning)
}

pub view Millimetres<T: Json + Copy + Owned>(label: Str, amount: T, on.enter: T) {
  <label>
    {label}
    <span class="input">
      <NumberField label={label} amount={amount} on.enter={on.enter(value)}/>
      <span class="muted">"mm"</span>
    </span>
  </label>
}

// A type's limits, for a field that the browser checks. A type that has a message of its own
// doesn't tell its range, so these count up from 0 to find it. That's done once, when the page is
// built.
pub const least<T: Json + Owned>: Int = first_from<T>(0, is_valid: true)
pub const most<T: Json + Owned>: Int = first_from<T>(least<T>, is_valid: false) - 1

fn first_from<T: Json + Owned>(start: Int, is_valid: Bool) -> Int {
  var number = start
  while (json.try_decode<T>("{number}") is not none) != is_valid { number += 1 }

  number
}
