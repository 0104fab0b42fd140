// Takes the server and a plain model of the lab through the same generated steps, and compares what
// each accepts and shows. The model is written from NOTES.md, and calls none of the app's code.
import calls { ExportCall, Seen }
import time
import server/scenarios { TestClient, kill, start, wait }
import ./advancing
import ./batches { Action }
import ./main { play }
import ./model/revision { Revision, StepChange }
import ./model/soaking { Bath }
import ./model/weights { Grams }
import ./moves { Move, Whereabouts }
import ./objects
import ./overview
import ./progress { ShownDays }
import ./records
import ./scenes {
  act, add_tank, conservator, entry, finish, lift_out, put_back, server_time, signed_in,
  tank_summary, technician, weigh, weigh_call, whereabouts_of,
}
import ./weighings

type Piece = bowl | paddle
type Vat = a | b | c

// Each is within 0.5% of the next, but the lightest and the heaviest aren't.
table Weight | grams: Int {
  light      | 1000
  middle     | 1005
  heavy      | 1010
}

// Each gives the same days at every strength up to its last, and takes out any above that.
table Replan | days: Int | last_strength: Int {
  shorter    | 1         | 40
  longer     | 2         | 60
}

type BatchDeed = move(Vat) | lift_out | put_back | finish | set_days(Replan)

type Deed =
  | wait_half_a_day
  | wait_13_days
  | weigh(Piece, Weight)
  | weigh_six_hours_ago(Piece, Weight)
  | weigh_all_for_two_days
  | strike_last(Piece)
  | move(Piece, Vat)
  | lift_out(Piece)
  | put_back(Piece)
  | finish(Piece)
  | advance(Vat)
  | for_both(BatchDeed)
  | restart

type Deeds = List<Deed> where 25 <= it.size <= 40

// A spell at one strength. Its `number` goes up whenever the object comes to another.
data Spell { strength: Int, number: Int }

// `soaked` is how many hours the object had spent in a bath by then.
data Reading { grams: Int, day: Int, soaked: Int, spell: Spell, is_struck: Bool = false }

data PlainObject {
  days: Int,  // at each strength
  last_strength: Int,
  vat: Vat? = :a,
  lifted_from: Vat? = none,
  spell: Spell = Spell { strength: 20, number: 0 },
  strongest: Int = 20,
  half_days: List<Spell?> = [],  // where it has spent each one
  readings: List<Reading> = [],
  is_finished: Bool = false,
}

fn PlainObject.half_days_at(self, strength: Int) -> Int {
  @half_days.count(spell => spell?.strength == strength)
}

fn PlainObject.hours_soaked(self) -> Int { 12 * @half_days.count(spell => spell is not none) }

fn PlainObject.steadiness(self) -> Str {
  counted = @readings.filter(it => not it.is_struck and it.spell == @spell).sorted_by(it => -it.day)
  [last, before, ..] = counted else return "too_few"
  if (last.grams - before.grams).abs() * 200 > before.grams { return "changing" }

  // Calls take a moment, so 14 days here are just over 14 on the server.
  if @hours_soaked() - last.soaked >= 14 * 24 { return "too_old" }
  if last.soaked - before.soaked < 12 { "too_close" } else { "steady" }
}

fn PlainObject.is_steady(self) -> Bool { @steadiness() == "steady" }

fn PlainObject.is_ready(self) -> Bool {
  @is_steady() and @half_days_at(@spell.strength) >= 2 * @days
}

fn PlainObject.may_go_up_to(self, strength: Int) -> Bool {
  @is_ready() and strength == @spell.strength + 20 and strength <= @last_strength
}

fn PlainObject.go_into(edit self, vat: Vat, strength: Int) {
  if strength != @spell.strength { @spell = Spell { strength, number: @spell.number + 1 } }
  @vat = vat
  @lifted_from = none
  @strongest = max(@strongest, strength)
  @is_finished = false
}

// `spell` is none if it was out of its bath then.
fn PlainObject.weigh(edit self, grams: Int, hour: Int, spell: Spell?, hours_ago: Int = 0) -> Bool {
  (date, soaked) = ((hour - hours_ago) / 24, @hours_soaked() - hours_ago)
  reading = Reading { grams, day: date, soaked, spell: spell else return false }
  is_repeat = @readings.any(it => {
    not it.is_struck and it.day == reading.day and it.spell.strength == reading.spell.strength
  })

  if @is_finished or is_repeat { return false }
  @readings.push(reading)
  true
}

fn PlainObject.present_spell(self) -> Spell? {
  if @vat is none { none } else { @spell }
}

data PlainLab {
  hour: Int = 18,  // since the first day began in Japan
  strengths: List<Int> = [20, 20, 40],
  objects: List<PlainObject> = [
    PlainObject { days: 1, last_strength: 40 },
    PlainObject { days: 2, last_strength: 60 },
  ],
}

// Returns whether the deed is allowed.
fn PlainLab.apply(edit self, deed: Deed) -> Bool {
  match deed {
    :wait_half_a_day => {
      @hour += 12
      for edit object in @objects { object.half_days.push(object.present_spell()) }
    }
    :wait_13_days => for _ in 0..26 { _ = @apply(:wait_half_a_day) }
    :weigh(piece, weight) => {
      edit object = @objects[Int(piece)]
      return object.weigh(weight.grams, @hour, object.present_spell())
    }
    :weigh_six_hours_ago(piece, weight) => {
      edit object = @objects[Int(piece)]
      return object.weigh(
        weight.grams,
        @hour,
        copy (object.half_days.last() else none),
        hours_ago: 6,
      )
    }
    :strike_last(piece) => {
      edit readings = @objects[Int(piece)].readings
      if readings.last()?.is_struck != false { return false }
      readings[readings.size - 1].is_struck = true
    }
    :move(piece, vat) => {
      edit object = @objects[Int(piece)]
      strength = @strengths[Int(vat)]
      if object.vat == vat or strength > object.last_strength { return false }
      if strength > object.strongest and not object.may_go_up_to(strength) { return false }
      object.go_into(vat, strength)
    }
    :lift_out(piece) => {
      edit object = @objects[Int(piece)]
      if object.vat is none { return false }
      object.lifted_from = object.vat.take()
    }
    :put_back(piece) => {
      vat = @objects[Int(piece)].lifted_from else return false
      return @apply(:move(piece, vat))
    }
    :finish(piece) => {
      edit object = @objects[Int(piece)]
      is_done = object.is_ready() and object.spell.strength == object.last_strength
      if object.is_finished or not is_done { return false }
      (object.vat, object.lifted_from) = (none, none)
      object.is_finished = true
    }
    :advance(vat) => {
      next = @strengths[Int(vat)] + 20
      if next > 60 or @objects.any(it => it.vat == vat and not it.may_go_up_to(next)) {
        return false
      }

      @strengths[Int(vat)] = next
      for edit object in @objects {
        if object.vat == vat { object.go_into(vat, next) }
      }
    }
    :for_both(batch) => {
      var after = copy self
      for piece in Piece.all {
        if @objects[Int(piece)].is_finished or not after.apply_alone(batch, piece) { return false }
      }

      self = after
    }
    :weigh_all_for_two_days | :restart => {}
  }

  true
}

fn PlainLab.apply_alone(edit self, batch: BatchDeed, piece: Piece) -> Bool {
  match batch {
    :move(vat) => @apply(:move(piece, vat))
    :lift_out => @apply(:lift_out(piece))
    :put_back => @apply(:put_back(piece))
    :finish => @apply(:finish(piece))
    :set_days(replan) => {
      edit object = @objects[Int(piece)]
      (object.days, object.last_strength) = (replan.days, replan.last_strength)
      object.spell.strength <= replan.last_strength
    }
  }
}

// What's out of this tank, and couldn't be put back if that went up a strength.
fn PlainLab.shut_out(self, vat: Vat) -> List<Piece> {
  if @strengths[Int(vat)] == 60 { return [] }
  Piece.all.filter(piece => {
    var after = copy self
    after.strengths[Int(vat)] += 20
    @objects[Int(piece)].lifted_from == vat and not after.apply(:put_back(piece))
  })
}

// ## The real lab

data RealLab {
  aiko: TestClient,
  taro: TestClient,
  tank_ids: List<Text>,
  object_ids: List<Text>,
  // When the last wait ended. Calls take a moment, so this is a little after the model's hour.
  resumed: Moment,
  typed_times: Int = 0,
}

fn RealLab.new(plain: PlainLab) -> RealLab {
  aiko = conservator()
  tank_ids = Vat.all.map(vat => add_tank(aiko, vat.name, plain.strengths[Int(vat)]))
  object_ids = Piece.all.map(piece => {
    PlainObject { days, last_strength, .. } = plain.objects[Int(piece)]
    planned = entry(piece.name, days, [20, 40, 60].filter(it => it <= last_strength))
    aiko.send(Server.objects.register(planned, tank_ids[0], none))
  })

  RealLab { aiko, taro: technician(), tank_ids, object_ids, resumed: server_time() }
}

// A refusal has to come from the mutation. One from `State.rules` is a bug, and fails the test.
fn is_accepted(client: TestClient, call: ExportCall<()>) -> Bool {
  client.send(call) catch e {
    expect e.kind is :invalid | :not_found
    return false
  }

  true
}

// `plain` is as it was before the deed, and stands for what's on the person's screen.
fn RealLab.apply(edit self, deed: Deed, plain: PlainLab) -> Bool {
  match deed {
    :wait_half_a_day | :wait_13_days => {
      wait(if deed is :wait_13_days { 24h * 13 } else { 12h })
      @resumed = server_time()
    }
    :weigh(piece, weight) => {
      strength = plain.objects[Int(piece)].spell.strength
      return is_accepted(@taro, weigh_call(@id(piece), Grams(weight.grams), strength))
    }
    :weigh_six_hours_ago(piece, weight) => {
      // A typed time has no seconds. Each is a minute later than the last, so that dropping them
      // doesn't bring two weighings under 12 hours apart.
      @typed_times += 1
      then = @resumed + 9h - 6h + 1m * @typed_times  // in Japan
      (date, clock) = (time.date(then), time.time_of_day(then))
      return is_accepted(
        @taro,
        Server.weighings.log_earlier(@id(piece), Grams(weight.grams), date, clock),
      )
    }
    :strike_last(piece) => {
      position = plain.objects[Int(piece)].readings.size - 1
      return is_accepted(@taro, Server.weighings.strike_out(@id(piece), position, "A slip"))
    }
    :move(piece, vat) => {
      to = Bath { tank_id: @tank_ids[Int(vat)], strength: plain.strengths[Int(vat)] }
      return is_accepted(@aiko, Server.moves.move(Seen.of(Move { from: @whereabouts(piece), to })))
    }
    :lift_out(piece) =>
      return is_accepted(@aiko, Server.moves.lift_out(Seen.of(@whereabouts(piece))))
    :put_back(piece) => {
      offered = @aiko.send(Server.records.of_object(@id(piece))).put_back_question else return false
      return is_accepted(@aiko, Server.moves.put_back(Seen.of(offered.offer)))
    }
    :finish(piece) => return is_accepted(@aiko, Server.moves.finish(Seen.of(@whereabouts(piece))))
    :advance(vat) => {
      offered = tank_summary(@aiko, @tank_ids[Int(vat)]).advance else return false
      warned_of = plain.shut_out(vat).map(piece => @id(piece))
      return is_accepted(@aiko, Server.advancing.advance(Seen.of(offered), warned_of))
    }
    :for_both(batch) => return act(@aiko, @action_for(batch), @object_ids).is_empty()
    :restart => {
      kill()
      start([])
    }
    :weigh_all_for_two_days => {}
  }

  true
}

fn RealLab.action_for(self, batch: BatchDeed) -> Action {
  match batch {
    :move(vat) => :move(@tank_ids[Int(vat)])
    :lift_out => :lift_out
    :put_back => :put_back
    :finish => :finish
    :set_days(replan) => :set_days(Revision {
      steps: [20, 40, 60].map(strength => {
        is_taken_out = strength > replan.last_strength
        StepChange { strength, days: if is_taken_out { none } else { replan.days }, is_taken_out }
      }),
    })
  }
}

fn RealLab.id(self, piece: Piece) -> Text { @object_ids[Int(piece)] }

fn RealLab.whereabouts(self, piece: Piece) -> Whereabouts { whereabouts_of(@aiko, @id(piece)) }

fn RealLab.expect_to_show(self, plain: PlainLab) {
  tanks = @taro.send(Server.overview.tanks())
  expect tanks.map(tank => Int(tank.strength)) == plain.strengths
  for vat in Vat.all {
    expect tanks[Int(vat)].lifted_out == plain.objects.count(it => it.lifted_from == vat)
    expect tanks[Int(vat)].shut_out.map(it => it.id) == plain.shut_out(vat).map(piece => @id(piece))
  }

  for piece in Piece.all {
    object = plain.objects[Int(piece)]
    record = @taro.send(Server.records.of_object(@id(piece)))
    shown = record.summary
    expect shown.tank?.name == object.vat.map(vat => Text(vat.name))
    expect shown.lifted_from_name == object.lifted_from.map(vat => Text(vat.name))
    expect shown.progress?.strength == object.spell.strength
    expect shown.progress?.steadiness.name == object.steadiness()
    expect (shown.status is :finished) == object.is_finished
    expect record.steps.last()?.strength == object.last_strength
    for step in record.steps {
      expect step.days_needed == object.days
      expect step.days == ShownDays.units(5 * object.half_days_at(step.strength))
    }

    // The sheet asks for a weight just when one would be taken.
    var weighed = copy object
    expect (shown.tank is not none and shown.progress?.is_weighed_today == false)
      == weighed.weigh(1000, plain.hour, object.present_spell())

    if object.vat is not none and object.spell.strength < 60 {
      expect (shown.holdup is none) == object.may_go_up_to(object.spell.strength + 20)
    }
  }
}

// Random weighings would seldom make an object ready, so one deed stands for several.
fn spelled_out(deed: Deed) -> List<Deed> {
  if deed is not :weigh_all_for_two_days { return [deed] }
  one_day: List<Deed> = [
    :wait_half_a_day, :wait_half_a_day, :weigh(:bowl, :middle), :weigh(:paddle, :middle),
  ]
  one_day + one_day
}

fn compare(deeds: [Deed]) {
  play(() => {
    var plain = PlainLab {}
    var real = RealLab(plain)
    for i, deed in deeds {
      // A sign-in lasts 30 days. A long wait and seven other deeds can take 27.
      if i % 8 == 7 or deed is :wait_13_days {
        real = RealLab { ..real, aiko: signed_in("Aiko"), taro: signed_in("Taro") }
      }

      for part in spelled_out(deed) {
        was_accepted = real.apply(part, plain)
        expect was_accepted == plain.apply(part)
      }

      real.expect_to_show(plain)
    }
  })
}

test "the server agrees with a plain model of the lab" (deeds: Deeds) with scenarios {
  set_time_limit(3m)
  compare(deeds)
}

test "they agree on a whole treatment, with a step back and a reopening" with scenarios {
  compare([
    :weigh_all_for_two_days, :advance(:a), :move(:bowl, :b), :weigh(:bowl, :light),
    :weigh_six_hours_ago(:bowl, :light), :move(:bowl, :c), :weigh_all_for_two_days,
    :lift_out(:bowl), :finish(:bowl), :weigh_six_hours_ago(:bowl, :heavy), :advance(:a), :restart,
    :weigh_all_for_two_days, :finish(:paddle), :move(:paddle, :c), :move(:paddle, :a),
    :finish(:paddle),
  ])
}

test "they agree on a whole treatment in batches" with scenarios {
  compare([
    :for_both(:move(:c)), :weigh_all_for_two_days, :for_both(:lift_out), :wait_half_a_day,
    :for_both(:move(:c)), :for_both(:set_days(:longer)), :weigh_all_for_two_days, :advance(:c),
    :for_both(:set_days(:shorter)), :for_both(:move(:b)), :for_both(:set_days(:shorter)),
    :for_both(:move(:c)), :advance(:a), :for_both(:move(:a)), :weigh_all_for_two_days,
    :for_both(:finish), :for_both(:move(:a)), :move(:bowl, :a), :for_both(:set_days(:longer)),
  ])
}

test "they agree on putting back, in tanks that stay as they were or advance" with scenarios {
  compare([
    :put_back(:bowl), :move(:paddle, :b), :for_both(:lift_out), :wait_half_a_day, :restart,
    :for_both(:put_back), :weigh_all_for_two_days, :lift_out(:bowl), :for_both(:put_back),
    :advance(:a), :put_back(:bowl), :move(:paddle, :c), :move(:paddle, :b), :for_both(:lift_out),
    :advance(:b), :for_both(:put_back), :weigh_all_for_two_days, :for_both(:lift_out), :advance(:a),
    :for_both(:put_back), :put_back(:bowl), :finish(:bowl), :put_back(:bowl), :put_back(:paddle),
  ])
}

test "they agree on weighings with 6 and with 12 hours in a bath between them" with scenarios {
  compare([
    :weigh(:bowl, :light), :wait_half_a_day, :weigh_six_hours_ago(:bowl, :light), :wait_half_a_day,
    :weigh_six_hours_ago(:paddle, :light), :lift_out(:paddle), :wait_half_a_day,
    :move(:paddle, :b), :wait_half_a_day, :weigh_six_hours_ago(:paddle, :light),
  ])
}

test "they agree on when a weighing is too old, and on the next one" with scenarios {
  compare([
    :weigh_all_for_two_days, :wait_half_a_day, :lift_out(:paddle), :wait_13_days, :wait_half_a_day,
    :advance(:a), :move(:paddle, :b), :wait_13_days, :wait_half_a_day, :move(:paddle, :c),
    :weigh(:bowl, :heavy), :advance(:a), :weigh(:paddle, :light), :strike_last(:paddle),
  ])
}
