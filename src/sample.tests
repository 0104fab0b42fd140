import server/scenarios
import ./main { play }
import ./scenes { add_tank, conservator, technician }
import ./overview

with scenarios

test "the sample has a tank that's ready, and others that are held up" {
  play(() => {
    aiko = conservator()
    aiko.send(Server.sample.load())
    tanks = aiko.send(Server.overview.tanks())
    held_by = tanks.map(tank => "{tank.name}: {tank.objects.count(it => it.holdup is not none)}")
    expect held_by
      == ["Long trough: 2", "Spare tank: 0", "Tank 1: 0", "Tank 2: 2", "Tank 3: 3", "Tank 4: 1"]
  })
}

test "only a conservator can load the sample, and never on top of real work" {
  play(() => {
    aiko = conservator()
    expect technician().send(Server.sample.load()) fails e and e.kind is :forbidden
    _ = add_tank(aiko, "Tank A")
    expect aiko.send(Server.sample.load()) fails e
      and e.message == "The sample can only be loaded into an empty lab."
  })
}
