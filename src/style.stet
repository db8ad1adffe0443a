// The form in which all the values of a blank or a let are printed.
import ./number { Number }

// A fraction is in lowest terms, and has no / if it's whole.
pub type Style = places(Size) | fraction

pub fn Style.text(self, value: Number) -> Text {
  match self {
    :places(places) => value.decimal_text(places) else panic("a name's places hold its values")
    :fraction => value.fraction_text()
  }
}
