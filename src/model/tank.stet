// A tank, and the bath that's in it.
import ./ladder { Ladder, Strength }

pub type TankName = Text
  where not it.is_blank() and it.char_count() <= 40, "Enter a name of up to 40 characters."

pub data Tank {
  name: TankName,
  ladder: Ladder,
  strength: Strength,
  since: Moment,  // when the bath came to this strength
}

pub fn Tank.next_strength(self) -> Strength? {
  claim if result is some(next) { next > @strength and @ladder.has(next) }
  claim every step in @ladder { step <= @strength or (result is some(next) and next <= step) }

  @ladder.filter(step => step > @strength).min()
}
