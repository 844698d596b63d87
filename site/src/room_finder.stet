// The form that searches for a room, beside what it finds. Booking and moving both use it.
import time { Date }
import ../../share/hall_settings { Settings }
import ../../share/plan { Plan }
import ../../share/reservation { Need }
import ../../share/term { Search, Week }
import ../../src/calendar { Entry }
import ../../src/offers { Offer }
import ./need_fields { Asked, NeedFields }
import ./offer_list { OfferList }
import ./week_ticks { WeekTicks, ticked }

// - `weeks_from` gives the weeks to search for, if the first is on that date. If they're being
//   moved, `moving` has them as they now are.
// - With a `refusal`, nothing is searched for.
// - `repeat` draws the control that asks for more than one week.
// - `confirm` draws any dialog for the search, and gets its weeks with those that are unticked.
pub view RoomFinder(
  plan: Plan,
  settings: Settings,
  first_asked: Asked,
  weeks_from: fn(Date) -> List<Week>,
  moving: [Entry] = [],
  refusal: Str? = none,
  repeat: view(),
  confirm: view(Search, List<Week>),
  on.choose: (Need, Offer),
) {
  var asked = first_asked
  var unticked_ids = List<Text>()
  live weeks = if @asked.date is some(first) { weeks_from(first) } else { [] }

  <div class="with-sidebar first">
    <div class="card stack">
      <NeedFields asked={edit @asked} settings={settings}/>
      repeat()
      if @weeks.size > 1 {
        <WeekTicks plan={plan} weeks={@weeks} moving={moving} unticked_ids={edit @unticked_ids}/>
      }
    </div>
    if refusal is some(why) {
      <p class="alert warning">{why}</p>
    } else if @asked.need() is some(need) {
      search = Search { need, weeks: ticked(@weeks, @unticked_ids) }
      <OfferList
        plan={plan}
        search={search}
        on.choose={on.choose((need, value))}
        on.retime={@asked.start_at(value.start, settings.closes)}
      />
      confirm(search, @weeks)
    } else {
      <p class="empty">"Enter a date, and a number of people from 1 to 5,000."</p>
    }
  </div>
}
