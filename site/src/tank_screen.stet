// One tank, with the objects that are in it.
import icons { Icon }
import locale
import extra/data_table
import ../../src/account
import ../../src/journal
import ../../src/overview { TankSummary }
import ./batch_controls { BatchControls }
import ./choosing { ChoiceBar, Tick }
import ./journal_list { JournalList }
import ./layout { Shell }
import ./object_table { ObjectCell, Row }
import ./tank_forms { EditTankDialog, RefillDialog }
import ./tank_parts {
  AdvanceButton, DaysComplete, LadderSteps, LiftedOut, TankBadge, TankDrawing, holding_up,
  offered_advance,
}

view TankScreen(id: Text) at "/tanks/{id}" in Shell {
  live me = await Server.account.me()
  live tank = await Server.overview.tank(id)
  live lines = await Server.journal.about(id)

  <title>{@tank.name}</title>
  <header>
    <hgroup><h1>{@tank.name}</h1><p><DaysComplete tank={@tank}/></p></hgroup>
    if not @tank.objects.is_empty() {
      <a class="button" href="/weigh?tank={id}"><Icon name={icons.scale}/>"Weigh these"</a>
    }
    if @me.is_conservator { <TankControls tank={@tank}/> }
  </header>
  <div class="card tank-top">
    <TankDrawing tank={@tank}/>
    <div class="stack">
      <div class="row">
        <p>"At {@tank.strength}% since {locale.date(@tank.since)}"</p>
        <TankBadge tank={@tank}/>
      </div>
      <LadderSteps ladder={@tank.ladder} strength={@tank.strength}/>
      <LiftedOut tank={@tank}/>
    </div>
  </div>
  <div class="row">
    <h2>"In this tank"</h2>
    if @me.is_conservator {
      <a class="button ghost end" href="/objects/paste?tank={id}">
        <Icon name={icons.clipboard_paste}/>
        "Register a list"
      </a>
      <a class="button ghost" href="/objects/new?tank={id}">
        <Icon name={icons.plus}/>
        "Register an object"
      </a>
    }
  </div>
  <Contents tank={@tank} is_conservator={@me.is_conservator}/>
  <div class="tank-journal"><JournalList lines={@lines}/></div>
}

view TankControls(tank: TankSummary) {
  var is_editing = false
  var is_refilling = false

  <button on.click={@is_editing = true}>"Edit"</button>
  if tank.objects.is_empty() {
    <button class="primary" on.click={@is_refilling = true}>"Refill"</button>
  }
  if offered_advance(tank) is some(advance) {
    <AdvanceButton tank={tank} advance={advance}/>
  }
  if @is_editing {
    <EditTankDialog tank={tank} on.close={@is_editing = false}/>
  }
  if @is_refilling {
    <RefillDialog tank={tank} on.close={@is_refilling = false}/>
  }
}

view Contents(tank: TankSummary, is_conservator: Bool) {
  live columns = [
    data_table.column("number", "Number"),
    data_table.column("name", "Object", cell_class: "wrap", also_shows: ["wood", "site"]),
    data_table.column("days", "Days at {tank.strength}%"),
    data_table.column("weight", "Weight", has_data: false),
    data_table.column("holdup", "Holding up the tank?", cell_class: "wrap", has_data: false),
  ]
  live objects = holding_up(tank) + tank.objects.filter(object => object.holdup is none)
  live table = data_table.table(@objects.map(object => Row(object)), row => row.object.id, @columns)
  live chosen = choosing.ticks(tank.objects)

  if is_conservator {
    <div class="row"><data_table.Search table={@table}/></div>
    <ChoiceBar chosen={@chosen} matching={@table.matching_rows().map(row => row.object.id)}>
      <BatchControls chosen={@chosen}/>
    </ChoiceBar>
  }
  <data_table.Table table={@table} label="Objects" empty="There's nothing in this tank.">
    view cell(row, field) {
      if field == "number" and is_conservator { <Tick object={row.object} chosen={@chosen}/> }
      <ObjectCell object={row.object} field={field}/>
    }
  </data_table.Table>
  if @table.page_count > 1 { <data_table.Footer table={@table}/> }
}
