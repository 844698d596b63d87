// What a keeper says about the hall as a whole.
import json { Json }
import ./clock { Minute }
import ./slot { Slot }

pub type HallName = Text
  where not it.is_blank() and it.char_count() <= 60, "Enter a name of up to 60 characters."

pub data Settings {
  name: HallName = "Community Hall",
  opens: Minute = 8 * 60,
  closes: Minute = 22 * 60,
  time_zone: Text = "UTC",
}

pub Settings is Json

pub fn Settings.is_open_for(self, slot: Slot) -> Bool {
  @opens <= slot.start and slot.end <= @closes
}
