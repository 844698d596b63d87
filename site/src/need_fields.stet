// The fields in which a leader says when they'd meet, how many they are and how noisy.
import time { Date }
import ../../share/clock { Minute, midnight, quarter_hour }
import ../../share/hall_settings { Settings }
import ../../share/plan { HeadCount }
import ../../share/reservation { Need, Noise, Reservation }
import ../../share/slot { Slot }
import ./layout { Field }
import ./noise { NoiseIcon, noise_label }
import ./time_options { TimeOptions }

// A Need as it's being entered, when it may not be whole.
pub data Asked { date: Date?, start: Minute, end: Minute, people: HeadCount?, noise: Noise }

pub fn Asked.like(booked: Reservation) -> Asked {
  Slot { date, start, end } = booked.slot
  Asked { date, start, end, people: booked.people, noise: booked.noise }
}

pub fn Asked.need(self) -> Need? {
  if @end <= @start { return none }
  Need {
    slot: Slot { date: try @date, start: @start, end: @end },
    people: try @people,
    noise: @noise,
  }
}

// The end follows the start, as far as it can. A start can be after closing if that has just moved.
pub fn Asked.start_at(edit self, start: Minute, closes: Minute) {
  latest: Minute = if start < closes { closes } else { midnight }
  @end = Minute.of(min(start + @end - @start, latest)) else latest
  @start = start
}

pub view NeedFields(edit asked: Asked, settings: Settings) {
  <div class="pair">
    <Field label="Date" type="date" value={edit @asked.date}/>
    <Field label="People" type="number" min="1" value={edit @asked.people}/>
    <label>
      "From"
      <select value={@asked.start} on.change={@asked.start_at(value, settings.closes)}>
        <TimeOptions
          first={settings.opens}
          last={settings.closes - quarter_hour}
          chosen={@asked.start}
        />
      </select>
    </label>
    <label>
      "Until"
      <select value={edit @asked.end}>
        <TimeOptions
          first={@asked.start + quarter_hour}
          last={settings.closes}
          chosen={@asked.end}
        />
      </select>
    </label>
  </div>
  <fieldset>
    <legend>"Noise level"</legend>
    for level in Noise.all {
      <label class="level {level.name}">
        <input
          type="radio"
          name="noise"
          aria-label={noise_label(level)}
          checked={@asked.noise == level}
          on.change={@asked.noise = level}
        />
        <span><b>{noise_label(level)}</b><small>{examples(level)}</small></span>
        <NoiseIcon noise={level}/>
      </label>
    }
  </fieldset>
}

table examples(level: Noise) -> Str {
  :quiet    => "Needs hush, like yoga or an exam"
  :ordinary => "Talk, crafts or a meal"
  :loud     => "Music, sport or a party"
}
