// What a move means for an object's weighings, as both the server and the page say it.

// `from` is the strength that it was last at, if it has been in a bath.
pub fn effect_text(from: Int?, to: Int) -> Str {
  strength = from else return "Its first bath."
  if to == strength {
    "The same strength. Its weights still count."
  } else if to > strength {
    "Stronger. It will need weighing afresh."
  } else {
    "Weaker. It will need weighing afresh."
  }
}
