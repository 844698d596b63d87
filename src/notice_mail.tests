import calls { Seen }
import server/scenarios { Checkpoint, checkpoint, day, kill, set_peer, start, wait }
import ../share/reservation { reserve }
import ./account { joined }
import ./bookings { booking }
import ./canceling { cancellation }
import ./main { play }
import ./people { id_of }
import ./sample { keeper_of_sample }
import ./clearing

with scenarios

type Taken = one_week | later_weeks | cleared

// Ann has three weeks of Yoga, and a keeper takes some away while the relay is down.
fn cancel_in_an_outage(taken: Taken) -> Checkpoint {
  (keeper, ann) = (keeper_of_sample(), joined("ann"))
  ids = ann.send(booking("Yoga", reserve("studio"), weeks: 3))
  set_peer("smtp", :down)
  since = checkpoint()
  if taken is :cleared {
    ann_id = id_of(keeper, "ann")
    keeper.send(Server.people.set_disabled(ann_id, true))
    expect keeper.send(Server.clearing.begin(ann_id, Seen.of(3), "Roof repairs"))
  } else {
    keeper.send(
      cancellation(keeper, ids[0], "Roof repairs", with_later_weeks: taken is :later_weeks)
    )
  }

  since
}

// Brings the relay back, and returns whether each email that Ann then gets has the reason.
fn emails_after_the_outage(since: Checkpoint) -> List<Bool> {
  set_peer("smtp", :ok)
  wait(1h)
  since.outgoing_calls("MAIL ann@example.com").map(it => it.contains("Roof repairs"))
}

test "a cancellation's email outlasts a week without the relay, and a restart" {
  set_time_limit(2m)
  play(() => {
    since = cancel_in_an_outage(each(:cleared, :one_week))
    wait(day)
    kill()
    start([])
    wait(6 * day)
    expect emails_after_the_outage(since) == [true]
  })
}
