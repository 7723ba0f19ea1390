// A field for a list of stock lengths, which is taken or refused as a whole.
import json
import ../rules/stock { StockLength, StockLengths }
import ./number_field { refuse }

fn each_once(lengths: [StockLength]) -> List<StockLength> { Set.of(lengths).keys().sorted() }

// `on.clear` is called in place of `on.enter` when the field is left blank.
pub view LengthsField(
  label: Str,
  lengths: [StockLength],
  placeholder: Str = "",
  on.enter: StockLengths,
  on.clear,
) {
  fn accept(text: Str) {
    var entered = List<StockLength>()
    for word in text.replace(",", " ").words() {
      number = word.to_int() else return refuse(label, "Enter whole numbers, as in 2400, 3600.")
      length = json.decode<StockLength>("{number}") catch error { return refuse(label, "{error}") }
      entered.push(length)
    }

    if entered.is_empty() { return on.clear() }
    valid = StockLengths.of(each_once(entered)) else return refuse(label, "Enter up to 20 lengths.")
    on.enter(valid)
  }

  <input
    aria-label={label}
    placeholder={placeholder}
    value={each_once(lengths).map(it => "{it}").join(", ")}
    on.change={accept(value)}
  />
}
