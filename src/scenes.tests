// What the scenes share. Each starts on 2027-03-01, just after 18:00 in Japan.
import time
import server/scenarios { TestClient }
import ./people { invited }
import ./tanks { Setup }

pub fn conservator(name: Str = "Aiko") -> TestClient { invited(name, :conservator).0 }

pub fn technician(name: Str = "Taro") -> TestClient { invited(name, :technician).0 }

pub fn day(text: Str) -> time.Date { time.Date.parse(text) else panic("that isn't a date") }

// Adds a tank that goes through 20%, 40% and 60%, and returns its id.
pub fn add_tank(client: TestClient, name: Str, strength: Int = 20) -> Text {
  client.send(Server.tanks.add(Setup { name, strengths: "20, 40, 60" }, strength, none))
}
