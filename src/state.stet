// What the server saves, and the rules that it follows. Rows are held in memory, and each change is
// synced to a log on disk before the reply is sent.
import tzdata
import server/members
import server/saved_state
import server/store
import ../share/clock { HallTime, quarter_hour }
import ../share/hall_settings { Settings }
import ../share/plan { Plan }
import ./roles { Role }

// A form shows the message that follows each `where`.
pub type UserName = Text
  where not it.is_blank() and it.char_count() <= 100, "Enter a name of up to 100 characters."

pub type State {
  // By user id. Show these to others, and not email addresses.
  pub names: store.Table<Text, UserName> = store.Table(),
  pub settings: Settings = Settings {},
  pub plan: Plan = Plan {},
}

pub State is store.Tables

// What the hall's clock shows at `now`, rounded down to a quarter hour.
pub fn State.hall_time(self, now: Moment) -> HallTime {
  zone = tzdata.load(@settings.time_zone) else panic("only a known time zone is saved")
  local = zone.to_local(now)
  minute = local.time.hour * 60 + local.time.minute / quarter_hour * quarter_hour
  HallTime { date: local.date, minute }
}

pub const database = saved_state.Database<State>.new()

// Users sign in with an email address that they've shown is theirs. Their session is in a cookie.
pub const store_options: saved_state.Options = saved_state.Options {
  members: members.Options {
    token_transport: :cookie,
    names: :confirmed_emails,
    // So that an admin who leaves can be removed by another. Any admin can then demote or disable
    // the rest, so say that in your README.
    top_role: Role.admin.rank(),
  },
}

pub State is saved_state.Stored {
  keeps_members = true
  keeps_jobs = true
  staff_role = Role.keeper.rank()  // The lowest rank for an export that takes `Staff`.

  // This runs after every change, whichever mutation, job or sign-up made it. If a rule is broken,
  // nothing is saved. state.tests breaks each one on purpose.
  fn rules(before: State, after: State, edit tx: saved_state.Tx) {
    // A new table won't compile until it's listed here. Give it a rule, or write `name: _`.
    State { names, settings, plan } = after

    only_own_name = names.all_changes(before.names, (member_id, _, _) => member_id == tx.user_id)
    tx.guard_rule(
      "only a keeper can set someone else's name",
      only_own_name or tx.role >= Role.keeper.rank(),
    )

    is_same_plan = plan == before.plan
    is_same_hall = is_same_plan and settings == before.settings
    tx.guard_rule("only a keeper changes the hall", is_same_hall or tx.role >= Role.keeper.rank())
    tx.guard_rule("the plan could be built", is_same_plan or plan.flaw() is none)
  }
}
