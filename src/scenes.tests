// What the scenes share. Each starts on 2027-03-01, just after 18:00 in Japan.
//
// `Server.FILE.NAME(…)` makes the call that the page would. A client's `send` sends it and returns
// the result, or fails as it would on the page. `post_call` returns the whole reply.
import calls { Edit, ExportCall, Seen }
import test_tabs { BrowserTab }
import time
import server/scenarios {
  Checkpoint, TestClient, anonymous, as_user, becomes_true, checkpoint, last_as_reply, stored_rows,
  wait,
}
import ../share/lab_time
import ./account
import ./advancing
import ./batches { Action, Stop }
import ./journal
import ./model/soaking { Bath }
import ./model/weights { Grams }
import ./moves
import ./object_lists { Listing }
import ./objects { Entry, StepEntry }
import ./overview { TankSummary }
import ./people
import ./progress { ObjectSummary }
import ./records
import ./reset
import ./roles { Role }
import ./tanks { Setup }
import ./weighings { OnScale }

// ## People

// The settings in `play` add an admin, who is `signed_in("admin")`.
pub fn signed_in(name: Str) -> TestClient {
  signing_in = Server.account.sign_in("{name}@example.com", "a-password")
  as_user(name).with_login(anonymous().post_call(signing_in))
}

pub fn sign_in_by_form(tab: BrowserTab, name: Str, password: Str) {
  tab.type("Email", "{name}@example.com")
  tab.type("Password", password)
  tab.click("Sign in")
}

// Returns the code in the newest mail to them, which starts with that or with a link that ends in
// it.
pub fn mailed_code(name: Str, since: Checkpoint) -> Text {
  to_them: Text = "MAIL {name.lower_ascii()}@example.com"
  expect becomes_true(20s, () => not since.outgoing_calls(to_them).is_empty())
  line = copy last_as_reply(since.outgoing_calls(to_them)).body.lines()[0]
  Text(line.cut('#').1 else line)
}

// Returns someone whom the admin has invited, and their account's id.
pub fn invited(name: Str, role: Role = :technician) -> (TestClient, Text) {
  (admin, since) = (signed_in("admin"), checkpoint())
  admin.send(Server.people.invite(name, "{name.lower_ascii()}@example.com", role))
  anonymous().send(Server.reset.set_password(mailed_code(name, since), "a-password"))
  (signed_in(name), id_of(admin, name.lower_ascii()))
}

pub fn id_of(staff: TestClient, name: Str) -> Text {
  everyone = staff.send(Server.people.list())
  copy (everyone.first_where(it => it.email == "{name}@example.com") else panic("not listed")).id
}

pub fn conservator(name: Str = "Aiko") -> TestClient { invited(name, :conservator).0 }

pub fn technician(name: Str = "Taro") -> TestClient { invited(name, :technician).0 }

// ## Time

pub fn day(text: Str) -> time.Date { time.Date.parse(text) else panic("that isn't a date") }

fn time_of(clock: Str) -> time.TimeOfDay {
  time.TimeOfDay.parse(clock) else panic("that isn't a time")
}

pub fn server_time() -> Moment { Moment.from_ms(checkpoint().at) }

// `clock` is the time in Japan.
pub fn wait_until(date: Str, clock: Str) {
  wait(lab_time.moment(day(date), time_of(clock)) - server_time())
}

// ## Tanks

// Adds a tank that goes through 20%, 40% and 60%, and returns its id.
pub fn add_tank(client: TestClient, name: Str, strength: Int = 20) -> Text {
  client.send(Server.tanks.add(Setup { name, strengths: "20, 40, 60" }, strength, none))
}

// Adds Tanks A and B at 20%, C at 40% and D at 60%, and returns their ids.
pub fn four_tanks(client: TestClient) -> (Text, Text, Text, Text) {
  (a, b) = (add_tank(client, "Tank A"), add_tank(client, "Tank B"))
  (a, b, add_tank(client, "Tank C", 40), add_tank(client, "Tank D", 60))
}

pub fn tank_summary(client: TestClient, id: Str) -> TankSummary {
  client.send(Server.overview.tanks()).first_where(it => it.id == id) else panic("not listed")
}

// The call that this tank's Advance button would make if it were pressed now.
pub fn advance_call(client: TestClient, tank_id: Str) -> ExportCall<()> {
  shown = tank_summary(client, tank_id)
  offered = shown.advance else panic("it's at its last strength")
  Server.advancing.advance(Seen.of(offered), shown.shut_out.map(it => it.id))
}

pub fn advance_tank(client: TestClient, tank_id: Str) { client.send(advance_call(client, tank_id)) }

pub fn rename(client: TestClient, tank_id: Str, name: Str) {
  setup = tank_summary(client, tank_id).setup
  _ = client.send(Server.tanks.update(tank_id, Edit.of(setup, Setup { ..setup, name })))
}

pub fn refill(client: TestClient, tank_id: Str, strength: Int) {
  seen = Seen.of(Bath { tank_id, strength: tank_summary(client, tank_id).strength })
  client.send(Server.tanks.refill(seen, strength))
}

// ## Objects

// An object that needs the same number of days at each of these strengths.
pub fn entry(number: Str, days: Int = 10, strengths: [Int] = [20, 40, 60]) -> Entry {
  Entry { number, name: "Bowl", steps: strengths.map(strength => StepEntry { strength, days }) }
}

// Puts a new object in a tank that's at 20%, and returns its id.
pub fn add_object(client: TestClient, tank_id: Str, number: Str, days: Int = 10) -> Text {
  client.send(Server.objects.register(entry(number, days), tank_id, none))
}

// Adds Tank A with W-1 in it, and returns W-1's id.
pub fn bowl_in_a_tank(client: TestClient) -> Text {
  add_object(client, add_tank(client, "Tank A"), "W-1")
}

pub fn summary(client: TestClient, id: Str) -> ObjectSummary {
  client.send(Server.overview.objects()).first_where(it => it.id == id) else panic("not listed")
}

// Its plan has 10 days at each of 20%, 40% and 60%.
pub fn listing_of(lines: Str) -> Listing { Listing { lines, steps: entry("-").steps } }

pub fn list_call(lines: Str, tank_id: Text?) -> ExportCall<()> {
  Server.object_lists.register(listing_of(lines), tank_id, none)
}

// Lines for the objects W-1 to W-`count`.
pub fn stakes(count: Int, site: Str = "Kawabe") -> Text {
  List.filled_by(count, i => "W-{i + 1}\tStake\tOak\t{site}\n").join("")
}

pub fn delete_object(client: TestClient, id: Str) {
  client.send(Server.objects.delete(Seen.of(whereabouts_of(client, id))))
}

// ## Weighings

// The call that the weighing sheet would make for a weight that's typed now.
pub fn weigh_call(object_id: Str, grams: Grams, strength: Int = 20) -> ExportCall<()> {
  today = lab_time.date(server_time())
  Server.weighings.log(Seen.of(OnScale { object_id, strength }), today, grams)
}

pub fn weigh(client: TestClient, object_id: Str, grams: Grams, strength: Int = 20) {
  client.send(weigh_call(object_id, grams, strength))
}

// The call that logs an earlier weighing. `clock` is the time in Japan.
pub fn log_at_call(id: Str, grams: Grams, date: Str, clock: Str) -> ExportCall<()> {
  Server.weighings.log_earlier(id, grams, day(date), time_of(clock))
}

pub fn log_at(client: TestClient, id: Str, grams: Grams, date: Str, clock: Str) {
  client.send(log_at_call(id, grams, date, clock))
}

// Weighs each object on two days running, so this takes 24 hours.
pub fn make_steady(client: TestClient, ids: [Text], strength: Int = 20) {
  for id in ids { weigh(client, id, 1000, strength) }
  wait(24h)
  for id in ids { weigh(client, id, 1001, strength) }
}

// ## Moves

pub fn whereabouts_of(client: TestClient, id: Str) -> moves.Whereabouts {
  client.send(Server.records.of_object(id)).whereabouts
}

pub fn move_call(client: TestClient, id: Str, tank_id: Str) -> ExportCall<()> {
  offered = client.send(Server.moves.destinations(id)).first_where(it => it.tank_id == tank_id)
  Server.moves.move(Seen.of(offered?.move else panic("that tank isn't offered")))
}

pub fn move_object(client: TestClient, id: Str, tank_id: Str) {
  client.send(move_call(client, id, tank_id))
}

pub fn lift_out(client: TestClient, id: Str) {
  client.send(Server.moves.lift_out(Seen.of(whereabouts_of(client, id))))
}

// The call that would put this object back if its question were shown now.
pub fn put_back_call(client: TestClient, id: Str) -> ExportCall<()> {
  question =
    client.send(Server.records.of_object(id)).put_back_question else panic("it isn't offered")
  Server.moves.put_back(Seen.of(question.offer))
}

pub fn put_back(client: TestClient, id: Str) { client.send(put_back_call(client, id)) }

pub fn finish(client: TestClient, id: Str) {
  client.send(Server.moves.finish(Seen.of(whereabouts_of(client, id))))
}

// ## Batches

// The call that would confirm this batch if its question were shown now.
pub fn batch_call(client: TestClient, action: Action, ids: [Text]) -> ExportCall<List<Stop>> {
  Server.batches.confirm(Seen.of(client.send(Server.batches.ask(action, Set.of(ids))).batch))
}

// Returns each object that stops the batch, with its reason.
pub fn stops_of(client: TestClient, call: ExportCall<List<Stop>>) -> List<Text> {
  before = lab_rows()
  stops = client.send(call)
  expect not before.is_empty() and (stops.is_empty() or lab_rows() == before)
  stops.map(stop => "{stop.number}: {stop.reason}")
}

pub fn act(client: TestClient, action: Action, ids: [Text]) -> List<Text> {
  stops_of(client, batch_call(client, action, ids))
}

// ## What was saved

// A tank's or an object's lines, newest first.
pub fn journal_of(client: TestClient, id: Str) -> List<Text> {
  client.send(Server.journal.about(id)).map(line => line.text)
}

// An object's weighings, oldest first, as in "1000.00 g on 2027-03-01 at 20%".
pub fn filed(client: TestClient, id: Str) -> List<Text> {
  client.send(Server.records.of_object(id)).weighings
    .map(it => "{it.grams} g on {it.day} at {it.strength}%")
}

pub fn lab_rows() -> List<Text> {
  ["tanks", "objects", "journal"].flat_map(name => stored_rows(name).map(row => row.value))
}
