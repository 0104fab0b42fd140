// Where an object has soaked, and for how long. Its credit is worked out from these stays and is
// never stored, so there's no total that could be rounded or fall out of step.
import ./ladder { Strength }

pub data Bath { tank_id: Text, strength: Strength }

// A stay ends when the object leaves the tank, or when the tank advances.
pub data Stay { bath: Bath, since: Moment, until: Moment } where since <= until

pub data Soaking {
  past: List<Stay> = [],  // oldest first
  bath: Bath? = none,
  since: Moment,  // when it went into `bath`, or else when it was last taken out
}

pub fn Stay.time_at(self, strength: Int) -> Duration {
  if @bath.strength == strength { @until - @since } else { 0s }
}

fn Stay.time_between(self, from: Moment, to: Moment) -> Duration {
  max(0s, min(@until, to) - max(@since, from))
}

// The present stay, as if it ended now. If the clock has been set back to before it began, it has
// no length yet.
pub fn Soaking.present_stay(self, now: Moment) -> Stay? {
  Stay { bath: try @bath, since: @since, until: max(now, @since) }
}

// Every stay so far, oldest first.
pub fn Soaking.stays(self, now: Moment) -> List<Stay> {
  var stays = copy @past
  if @present_stay(now) is some(stay) { stays.push(stay) }
  stays
}

// What it soaked between two moments, oldest first, if it stays where it is until the second.
pub fn Soaking.parts_between(self, from: Moment, to: Moment) -> List<Stay> {
  @stays(to)
    .filter(stay => stay.time_between(from, to) > 0s)
    .map(stay => Stay { ..stay, since: max(stay.since, from), until: min(stay.until, to) })
}

pub spec fn Soaking.is_at(self, strength: Int, moment: Moment) -> Bool {
  (@bath?.strength == strength and @since <= moment)
    or @past.any(stay => stay.bath.strength == strength and stay.since <= moment < stay.until)
}

// How long the object has spent at this strength, in all tanks together.
pub fn Soaking.credit(self, strength: Int, now: Moment) -> Duration {
  // With no stays behind it, it has just the time since it went in. `move_to` says the rest.
  claim if @past.is_empty() {
    result == if @bath?.strength == strength and @since <= now { now - @since } else { 0s }
  }

  present = @present_stay(now)?.time_at(strength) else 0s
  @past.sum(stay => stay.time_at(strength)) + present
}

// How much of the time between two moments the object spent in a bath, in all tanks together.
pub fn Soaking.time_between(self, from: Moment, to: Moment) -> Duration {
  // With no stays behind it, that's the part since it went in. `move_to` says the rest.
  claim if @past.is_empty() {
    result
      == if @bath is not none and @since <= to and from <= to { to - max(from, @since) } else { 0s }
  }

  // Earlier stays can only add to that.
  claim if @bath is not none { result >= to - max(from, @since) }

  present = @present_stay(to)?.time_between(from, to) else 0s
  @past.sum(stay => stay.time_between(from, to)) + present
}

// Like `credit`, this has all of each stay that has ended, even if the clock has been set back.
pub fn Soaking.time_since(self, from: Moment, now: Moment) -> Duration {
  @time_between(from, max(now, @since))
}

// Puts the object in another bath, or in none.
pub fn Soaking.move_to(edit self, take bath: Bath?, now: Moment) {
  claim @bath == old bath
  claim every strength: Int { @credit(strength, now) == (old self).credit(strength, now) }

  // From here on, it earns just the time that passes, and only at the new bath's strength.
  claim every strength: Int {
    every later: Moment {
      if (old @since) <= now <= later {
        earned = if @bath?.strength == strength { later - now } else { 0s }
        @credit(strength, later) == (old self).credit(strength, now) + earned
      }
    }
  }

  // Its time in a bath so far stands. From here on, it grows in any bath, and not out of one.
  claim if (old self).is_in_order() and (old @since) <= now {
    every from: Moment {
      every to: Moment {
        added = if @bath is not none and max(from, now) <= to { to - max(from, now) } else { 0s }
        @time_between(from, to) == (old self).time_between(from, min(to, now)) + added
      }
    }
  }

  // The stays that have ended have nothing after now.
  prove if @is_in_order() and @since <= now {
    every from: Moment {
      every to: Moment {
        @past.sum(it => it.time_between(from, to))
          == @past.sum(it => it.time_between(from, min(to, now)))
      }
    }
  }

  @past = @stays(now)
  @bath = bath
  @since = max(now, @since)
}

// The strength that the object is soaking at, or was when it was taken out.
pub fn Soaking.strength(self) -> Strength? {
  claim if @bath is some(bath) { result == bath.strength }
  claim if @bath is none and @past.last() is some(stay) { result == stay.bath.strength }
  claim (result is none) == (@bath is none and @past.is_empty())

  if @bath is some(bath) { bath.strength } else { @past.last()?.bath.strength }
}

// The strongest bath that the object has been in, or 0 if it hasn't been in any.
pub fn Soaking.strongest(self) -> Int {
  claim result == 0 or @bath?.strength == result or @past.any(it => it.bath.strength == result)
  claim (@bath?.strength else 0) <= result and @past.all(it => it.bath.strength <= result)

  max(@past.map(stay => Int(stay.bath.strength)).max() else 0, @bath?.strength else 0)
}

// When the object came to its present strength from another. That's none if it has known no other.
pub fn Soaking.arrival(self) -> Moment? {
  // No stay at another strength ends later.
  claim every stay in @past {
    stay.bath.strength == @strength() or (result is some(at) and stay.until <= at)
  }

  // And one ends just then, so a move between tanks of one strength doesn't count.
  claim if result is some(at) {
    @past.any(stay => stay.bath.strength != @strength() and stay.until == at)
  }

  strength = try @strength()
  @past.filter(stay => stay.bath.strength != strength).map(stay => stay.until).max()
}

pub fn Soaking.has_left(self, tank_id: Str) -> Bool {
  @past.any(stay => stay.bath.tank_id == tank_id)
}

// ## No time is counted twice

// No stay begins before an earlier one has ended.
pub spec fn Soaking.is_in_order(self) -> Bool { are_in_order(@past, @since) }

spec fn are_in_order(stays: [Stay], end: Moment) -> Bool {
  every later in 0..stays.size {
    stays[later].until <= end
      and every earlier in 0..later { stays[earlier].until <= stays[later].since }
  }
}

// So an object is never in a bath for longer than the time that passed.
pub proof fn Soaking.fits_between(self, from: Moment, to: Moment) {
  require @is_in_order() and from <= to
  claim @time_between(from, to) <= to - from

  stays_fit_between(@past, @since, from, to)
}

proof fn stays_fit_between(stays: [Stay], end: Moment, from: Moment, to: Moment) {
  require are_in_order(stays, end)
  claim stays.sum(stay => stay.time_between(from, to)) <= max(0s, min(end, to) - from)

  if stays.last() is some(last) {
    stays_fit_between(stays[..stays.size - 1], last.since, from, to)
  }
}
