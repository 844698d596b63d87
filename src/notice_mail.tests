import calls { Seen }
import server/scenarios { Checkpoint, checkpoint, day, kill, set_peer, start, wait }
import ./helpers { Cast, cancellation, yoga_term }
import ./main { play }
import ./people
import ./clearing

with scenarios

type Taken = one_week | later_weeks | cleared

// Ann has three weeks of Yoga, and a keeper takes some away while the relay is down.
fn cancel_in_an_outage(taken: Taken) -> Checkpoint {
  Cast { keeper, ann_id, ids, .. } = yoga_term(3)
  set_peer("smtp", :down)
  since = checkpoint()
  if taken is :cleared {
    keeper.send(Server.people.set_disabled(ann_id, true))
    expect keeper.send(Server.clearing.begin(ann_id, Seen.of(3), "Roof repairs"))
  } else {
    keeper.send(
      cancellation(keeper, ids[0], "Roof repairs", with_later_weeks: taken is :later_weeks)
    )
  }

  since
}

// Brings the relay back, and returns whether each email that Ann then gets has the reason.
fn emails_after_the_outage(since: Checkpoint) -> List<Bool> {
  set_peer("smtp", :ok)
  wait(1h)
  since.outgoing_calls("MAIL ann@example.com").map(it => it.contains("Roof repairs"))
}

test "a cancellation's email outlasts a week without the relay, and a restart" {
  set_time_limit(2m)
  play(() => {
    since = cancel_in_an_outage(each(:cleared, :one_week))
    wait(day)
    kill()
    start([])
    wait(6 * day)
    expect emails_after_the_outage(since) == [true]
  })
}

// Hours since the cancellation, up to just short of 30 days.
type Hours = Int where 0 <= it < 720
type Restarts = List<Hours> where it.size <= 3

test "any cancellation's email comes once, after any outage of under 30 days" (
  taken: Taken,
  says_not_now: Bool,
  restarts_at: Restarts,
  back_at: Hours,
) {
  set_time_limit(2m)
  play(() => {
    since = cancel_in_an_outage(taken)
    wait(1m)
    if says_not_now { set_peer("smtp", :status(451), optional: true) }
    var passed = 0
    for at in restarts_at.filter(it => it < back_at).sorted() {
      wait((at - passed) * 1h)
      passed = at
      kill()
      start([])
    }

    wait((back_at - passed) * 1h)
    expect emails_after_the_outage(since) == [true]
  })
}

test "an email is tried for 30 days and no longer" {
  set_time_limit(2m)
  play(() => {
    since = cancel_in_an_outage(:cleared)
    (outage, count) = each((30 * day - 30m, 1), (30 * day + 1h, 0))
    wait(outage)
    expect emails_after_the_outage(since).size == count
  })
}

test "an email that the relay refuses for good isn't tried again" {
  play(() => {
    _ = cancel_in_an_outage(:one_week)
    set_peer("smtp", :status(550))
    wait(1m)
    expect emails_after_the_outage(checkpoint()).is_empty()
  })
}
