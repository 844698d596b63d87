// The building's sections.
import json { Json }
import unicode
import ./grid { Area }

// This keeps the search for joined rooms quick, even if every wall folds.
pub const max_sections = 16

pub type SectionName = Text
  where not it.is_blank() and it.char_count() <= 30, "Enter a name of up to 30 characters."

pub type HeadCount = Int where 1 <= it <= 5_000, "Enter a number of people from 1 to 5,000."

pub data Section { key id: Text, name: SectionName, capacity: HeadCount, area: Area }

pub data Plan { sections: List<Section> = [] }

// The page is sent the whole plan, since none of it is private.
pub Plan is Json

// Says why no real building could have this plan, or returns none if one could.
pub fn Plan.flaw(self) -> Text? {
  if @sections.size > max_sections { return "A hall can have up to {max_sections} sections." }
  for i, section in @sections {
    if not section.area.is_on_grid() { return "{section.name} would run off the edge of the plan." }
    for earlier in @sections[..i] {
      if unicode.name_key(earlier.name) == unicode.name_key(section.name) {
        return "There's already a section called {earlier.name}."
      }

      if earlier.area.overlaps(section.area) {
        return "{earlier.name} and {section.name} would overlap."
      }
    }
  }

  none
}
