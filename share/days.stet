// What there is for one of a pet's dates. `D` is a day as the server or the page has it.
pub type Found<D> =
  | logged(D)  // Something was done on it, or it's today.
  | blank(D)   // It's yesterday, and nothing was. This is what its first entry would find.
  | absent     // Nothing was, and nothing can be.

pub fn Found.if_logged(self) -> read D? {
  if self is :logged(day) { day } else { none }
}
