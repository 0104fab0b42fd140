// The first screen, which has a card for each tank.
import icons { Icon }
import locale
import ../../src/account
import ../../src/overview { TankSummary }
import ./layout { Shell }
import ./tank_forms { NewTankDialog }
import ./tank_parts { LadderSteps }

view TanksScreen() at "/" in Shell {
  live me = await Server.account.me()
  live tanks = await Server.overview.tanks()
  var is_adding = false

  <title>"Tanks"</title>
  <header>
    <h1>"Tanks"</h1>
    if @me.is_conservator {
      <button on.click={@is_adding = true}><Icon name={icons.plus}/>"Add a tank"</button>
    }
  </header>
  if @tanks.is_empty() { <p class="empty">"There are no tanks yet."</p> }
  <div class="tank-cards">
    for tank in @tanks { <TankCard tank={tank}/> }
  </div>
  if @is_adding { <NewTankDialog on.close={@is_adding = false}/> }
}

view TankCard(tank: TankSummary) {
  <article class="card stack tank-card">
    <hgroup>
      <h2>{tank.name}</h2>
      <p>"At {tank.strength}% since {locale.date(tank.since)}"</p>
    </hgroup>
    <LadderSteps ladder={tank.ladder} strength={tank.strength}/>
  </article>
}
