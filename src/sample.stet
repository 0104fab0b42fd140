// A made-up lab, some months into its work, for trying the app out.
import calls
import server/backend { Tx, User }
import ./access
import ./journal
import ./model/ladder { Ladder, Strength }
import ./model/object { Days, Label, Object, Plan, Step }
import ./model/soaking { Bath, Soaking }
import ./model/tank { Tank }
import ./model/weights { Hundredths }
import ./rules
import ./state { State }
import ./weighings

// `stages` has the days that the tank has spent at each of its strengths so far.
data SampleTank { name: Text, ladder: Ladder, stages: List<Days>, finds: List<Find> }
  where 1 <= stages.size <= ladder.size

fn SampleTank.strength(self) -> Strength { @ladder[@stages.size - 1] }

fn SampleTank.start_of(self, stage: Int, now: Moment) -> Moment {
  now - 24h * @stages[stage..].sum()
}

// It needs the same `days` at every strength. One that's `slow` is still gaining weight.
data Find { name: Text, wood: Text, site: Text, grams: Int, days: Int, is_slow: Bool }

fn find(name: Str, wood: Str, site: Str, grams: Int, days: Int, is_slow: Bool = false) -> Find {
  Find { name, wood, site, grams, days, is_slow }
}

fn sample_tanks() -> List<SampleTank> {
  usual: Ladder = [20, 40, 60, 80, 100]
  [
    SampleTank {
      name: "Tank 1",
      ladder: usual,
      stages: [49, 47],
      finds: [
        find("Hoe blade", "Evergreen oak", "Kawabe paddy", 1_240, 45),
        find("Field clog", "Cedar", "Kawabe paddy", 860, 30),
        find("Rice pestle", "Camellia", "Kawabe paddy", 3_150, 45),
        find("Ladle", "Mulberry", "Higashino well", 310, 30),
      ],
    },
    SampleTank {
      name: "Tank 2",
      ladder: usual,
      stages: [63, 62, 38],
      finds: [
        find("Well frame plank", "Hinoki cypress", "Higashino well", 14_800, 60),
        find("Mortar", "Camphor", "Kawabe paddy", 22_400, 35, is_slow: true),
        find("Bentwood box", "Hinoki cypress", "Higashino well", 540, 30),
        find("Loom beam", "Yew", "Shiohama shore", 1_980, 35),
        find("Paddle", "Chinquapin", "Shiohama shore", 2_620, 30),
      ],
    },
    SampleTank {
      name: "Tank 3",
      ladder: usual,
      stages: [30, 5],
      finds: [
        find("Ritual doll", "Hinoki cypress", "Higashino well", 46, 14),
        find("Comb", "Boxwood", "Higashino well", 28, 21),
        find("Spindle whorl", "Zelkova", "Shiohama shore", 72, 28),
      ],
    },
    SampleTank {
      name: "Tank 4",
      ladder: usual,
      stages: [42, 42, 44, 42, 33],
      finds: [
        find("Footed tray", "Zelkova", "Kawabe paddy", 1_730, 30),
        find("Bird figure", "Umbrella pine", "Kawabe paddy", 920, 40),
      ],
    },
    SampleTank {
      name: "Long trough",
      ladder: [10, 20, 40, 60, 80],
      stages: [124, 71],
      finds: [
        find("Dugout canoe", "Camphor", "Shiohama shore", 186_000, 120, is_slow: true),
        find("Granary ladder", "Chestnut", "Kawabe paddy", 19_300, 90),
      ],
    },
    SampleTank { name: "Spare tank", ladder: usual, stages: [9, 6, 3], finds: [] },
  ]
}

export mutation load(user: User, edit db: State, edit tx: Tx) {
  access.check_conservator(tx, "load the sample lab")
  if not (access.tanks(db, user).is_empty() and access.objects(db, user).is_empty()) {
    fail calls.invalid("The sample can only be loaded into an empty lab.")
  }

  add_sample(edit db, tx.user_id, tx.now)
  everything = db.tanks.all().keys() + db.objects.all().keys()
  journal.write(edit db, edit tx, everything, "Loaded the sample lab")
}

fn add_sample(edit db: State, author_id: Str, now: Moment) {
  claim only_adds_to(old db, db, author_id, now)

  for i, sample in sample_tanks() {
    tank_id: Text = "sample-tank-{i + 1}"
    db.tanks.insert(tank_id, tank_from(sample, now))
    for found in sample.finds {
      invariant only_adds_to(old db, db, author_id, now)

      number: Text = "W-{101 + db.objects.size()}"
      db.objects.insert("sample-{number}", soaked(found, number, sample, tank_id, author_id, now))
    }
  }
}

// This is why the sample keeps the rules in `State.rules`, though it comes with a past.
spec fn only_adds_to(before: State, after: State, author_id: Str, now: Moment) -> Bool {
  keeps_tanks = every id: Text {
    identical(before.tanks.row(id), after.tanks.row(id))
      or (before.tanks.row(id) is none and rules.dates_its_bath(none, after.tanks.row(id), now))
  }

  keeps_tanks and every id: Text {
    identical(before.objects.row(id), after.objects.row(id))
      or (before.objects.row(id) is none
        and after.objects.row(id) is some(object)
        and is_well_weighed(object, author_id, now)
        and not object.is_finished
        and object.soaking.bath is some(bath)
        and after.tanks.row(bath.tank_id)?.strength == bath.strength)
  }
}

fn tank_from(sample: SampleTank, now: Moment) -> Tank {
  Tank {
    name: sample.name,
    ladder: sample.ladder,
    strength: sample.strength(),
    since: now - 24h * sample.stages[sample.stages.size - 1],
  }
}

// Replays an object's treatment so far, with a weighing each week.
fn soaked(
  found: Find,
  number: Str,
  sample: SampleTank,
  tank_id: Str,
  author_id: Str,
  now: Moment,
) -> Object {
  claim if succeeds {
    result.soaking.bath == Bath { tank_id, strength: sample.strength() }
      and is_well_weighed(result, author_id, now)
      and not result.is_finished
  }

  var object = Object {
    label: Label { number, name: found.name, wood: found.wood, site: found.site },
    plan: Plan { steps: sample.ladder.map(strength => Step { strength, days: found.days }) },
    soaking: stays_in(sample, tank_id, now),
  }

  var weight = found.grams * 100
  for stage, days in sample.stages {
    is_slow = found.is_slow and stage == sample.stages.size - 1
    for day in 1..days by 7 {
      invariant is_well_weighed(object, author_id, now)

      weight += weight * weekly_gain(day / 7, is_slow, found.grams) / 10_000
      at = min(sample.start_of(stage, now) + 24h * day, now)
      weighings.add(edit object, as_read(weight), at, author_id, now)
    }
  }

  object
}

spec fn is_well_weighed(object: Object, author_id: Str, now: Moment) -> Bool {
  rules.signs_new_weighings(none, object, author_id, now)
    and rules.files_new_weighings(none, object)
    and rules.spaces_new_weighings(none, object)
}

fn stays_in(sample: SampleTank, tank_id: Str, now: Moment) -> Soaking {
  claim result.bath == Bath { tank_id, strength: sample.strength() }

  var soaking = Soaking { since: sample.start_of(0, now) }
  for stage in 0..sample.stages.size {
    invariant stage == 0 or soaking.bath == Bath { tank_id, strength: sample.ladder[stage - 1] }

    soaking.move_to(Bath { tank_id, strength: sample.ladder[stage] }, sample.start_of(stage, now))
  }

  soaking
}

// In hundredths of a percent. `seed` keeps the objects from all gaining alike.
fn weekly_gain(week: Int, is_slow: Bool, seed: Int) -> Int {
  usual = ([40, 150, 65, 30, 12].get(week) else 3) + (seed + week * 5) % 13
  if is_slow { usual + 70 } else { usual }
}

// A larger object goes on a coarser scale.
fn as_read(hundredths: Int) -> Hundredths {
  step = if hundredths < 10_000 { 1 } else if hundredths < 500_000 { 10 } else { 500 }
  Hundredths.units(hundredths / step * step)
}
