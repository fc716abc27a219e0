// If a confirmation is refused because the portion has changed, its code says what that now is. The
// page may not have heard yet.

const prefix = "portion_is_"

pub fn code_for(portion: Int) -> Text { "{prefix}{portion}" }

pub fn portion_in(code: Str) -> Int? { (try code.strip_prefix(prefix)).to_int() }
