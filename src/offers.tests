import server/scenarios { TestClient }
import ../share/plan { HeadCount }
import ../share/reservation { reserve }
import ../share/slot { hours }
import ./account { joined }
import ./bookings { booking }
import ./main { play }
import ./sample { keeper_of_sample }

with scenarios

fn ask(
  leader: TestClient,
  people: HeadCount,
  noise: Noise = :ordinary,
  slot: Slot? = none,
) -> Offers {
  leader.send(Server.offers.find(Need { slot: slot else hours(10, 12), people, noise }))
}

fn Offers.names(self) -> List<Text> { @rooms.map(room => room.join(" ")) }

test "single sections come first, and then joined ones, the snuggest first" {
  play(() => {
    (_, ann) = (keeper_of_sample(), joined("ann"))
    expect ask(ann, 40).names() == ["west", "east", "garden studio"]
    expect ask(ann, 70).names() == ["west middle", "east studio", "middle east"]
    expect ask(ann, 180).names() == ["stage west middle east garden studio"]
  })
}

test "a quiet group isn't offered a section that's taken, or beside a loud one" {
  play(() => {
    (_, ann) = (keeper_of_sample(), joined("ann"))
    _ = ann.send(booking("Band", reserve("middle", :loud, hours(11, 13))))
    quiet = ask(ann, 20, :quiet)
    expect quiet.names() == ["garden", "studio"]
    expect quiet.blocked.map(it => "{it.section_id} {it.clash.name}")
      == ["west noise", "middle same_section", "east noise"]
    expect ask(ann, 20, :loud).names() == ["garden", "studio", "west", "east"]
  })
}

test "if nothing is free, the nearest times that haven't passed are suggested" {
  play(() => {
    (_, ann) = (keeper_of_sample(), joined("ann"))
    for day in 1..=2 {
      _ = ann.send(booking("Band", reserve("middle", :loud, hours(10, 13, day: day))))
    }

    expect ask(ann, 100).other_times == [hours(8, 10), hours(13, 15)]
    expect ask(ann, 100, slot: hours(11, 12)).other_times == [hours(9, 10), hours(13, 14)]
    expect ask(ann, 100, slot: hours(10, 12, day: 1)).other_times == [hours(13, 15, day: 1)]
  })
}

test "a request that could never be met says why" {
  play(() => {
    ann = joined("ann")
    expect ask(ann, 5).refusal == "The keeper hasn't drawn the floor plan yet."
    _ = keeper_of_sample()
    expect ask(ann, 181).refusal == "The hall's largest room holds 180."
    expect ask(ann, 5, slot: hours(8, 10, day: 1)).refusal == "That time has already passed."
  })
}
