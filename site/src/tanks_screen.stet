// The first screen, which has a card for each tank.
import icons { Icon }
import locale
import widgets/dialog
import ../../src/account
import ../../src/overview { TankSummary }
import ../../src/sample
import ./layout { Shell }
import ./object_parts { ObjectLink }
import ./tank_forms { NewTankDialog }
import ./tank_parts {
  AdvanceButton, DaysComplete, LadderSteps, LiftedOut, TankBadge, TankDrawing, holding_up, is_ready,
  offered_advance,
}

view TanksScreen() at "/" in Shell {
  live me = await Server.account.me()
  live tanks = await Server.overview.tanks()
  var is_adding = false

  <title>"Tanks"</title>
  <header>
    <hgroup>
      <h1>"Tanks"</h1>
      <p>"A bath is strengthened when every object in it has its days and a steady weight."</p>
    </hgroup>
    if @me.is_conservator {
      <button on.click={@is_adding = true}><Icon name={icons.plus}/>"Add a tank"</button>
    }
  </header>
  if @tanks.is_empty() {
    <EmptyLab is_conservator={@me.is_conservator}/>
  } else {
    <Totals tanks={@tanks}/>
  }
  <div class="tank-cards">
    // The tanks that are in use come first.
    for tank in @tanks.sorted_by(it => it.objects.is_empty()) {
      <TankCard tank={tank} is_conservator={@me.is_conservator}/>
    }
  </div>
  if @is_adding { <NewTankDialog on.close={@is_adding = false}/> }
}

view EmptyLab(is_conservator: Bool) {
  <div class="empty">
    <Icon name={icons.cylinder}/>
    <p>"There are no tanks yet."</p>
    if is_conservator {
      <button
        on.click={
          detail = "It's for trying the app out. Its records can't be erased, so don't load it where you'll keep real ones."
          if await dialog.confirm("Load the sample lab?", detail: detail, accept: "Load it") {
            await Server.sample.load()
          }
        }
      >
        "Load a sample lab"
      </button>
    }
  </div>
}

view Totals(tanks: [TankSummary]) {
  live objects = tanks.flat_map(tank => tank.objects)

  // These have their days, so a weighing may be all that they need.
  live to_weigh = @objects.count(
    it => it.progress is some(done) and done.has_days and done.steadiness is not :steady
  )

  <dl class="stats">
    <div><dt>"Objects soaking"</dt><dd>{@objects.size}</dd></div>
    <div><dt>"Tanks ready to advance"</dt><dd>{tanks.count(tank => is_ready(tank))}</dd></div>
    <div><dt>"Waiting only on weight"</dt><dd>{@to_weigh}</dd></div>
    <div>
      <dt>"Ready to finish"</dt><dd>{@objects.count(it => it.status is :ready_to_finish)}</dd>
    </div>
  </dl>
}

view TankCard(tank: TankSummary, is_conservator: Bool) {
  <article class="card stack tank-card" class.ready={is_ready(tank)}>
    <div class="tank-top">
      <TankDrawing tank={tank}/>
      <div class="stack">
        <div class="row">
          <h2><a class="name-link" href="/tanks/{tank.id}">{tank.name}</a></h2>
          <TankBadge tank={tank}/>
        </div>
        <p class="muted">"At {tank.strength}% since {locale.date(tank.since)}"</p>
        <LadderSteps ladder={tank.ladder} strength={tank.strength}/>
      </div>
    </div>
    <Holdups tank={tank}/>
    <LiftedOut tank={tank}/>
    <div class="row tank-foot">
      <DaysComplete tank={tank}/>
      if is_conservator and offered_advance(tank) is some(advance) {
        <AdvanceButton tank={tank} advance={advance}/>
      }
    </div>
  </article>
}

const most_holdups = 4

view Holdups(tank: TankSummary) {
  live waiting = holding_up(tank)

  if tank.objects.is_empty() {
    <p class="muted">"There's nothing in this tank."</p>
  } else if @waiting.is_empty() {
    <p class="all-ready">
      <Icon name={icons.circle_check}/>
      "Every object has its days and a steady weight."
    </p>
  }
  <ul class="holdups">
    for object in tank.objects if object.status is :ready_to_finish and object.holdup is none {
      <li class="done"><ObjectLink object={object}/>" is ready to finish"</li>
    }
    for object in @waiting[..min(most_holdups, @waiting.size)] {
      <li><ObjectLink object={object}/>" {object.holdup else ""}"</li>
    }
    if @waiting.size > most_holdups {
      <li class="muted">"and {@waiting.size - most_holdups} more"</li>
    }
  </ul>
}
