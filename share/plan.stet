// The building's sections, and the folding walls between them. Every other wall is solid.
import json { Json }
import unicode
import ./grid { Area, Border }

// This keeps the search for joined rooms quick, even if every wall folds.
pub const max_sections = 16

pub type SectionName = Text
  where not it.is_blank() and it.char_count() <= 30, "Enter a name of up to 30 characters."

pub type HeadCount = Int where 1 <= it <= 5_000, "Enter a number of people from 1 to 5,000."

pub data Section { key id: Text, name: SectionName, capacity: HeadCount, area: Area }

// What a keeper enters for a section.
pub data SectionDetails { name: SectionName, capacity: HeadCount, area: Area }

pub fn SectionDetails.with_id(self, id: Str) -> Section {
  Section { id, name: @name, capacity: @capacity, area: @area }
}

pub fn Section.details(self) -> SectionDetails {
  SectionDetails { name: @name, capacity: @capacity, area: @area }
}

// The wall between the two sections that have these ids, in either order.
pub data Wall { one: Text, other: Text }

pub fn Wall.is_between(self, a: Str, b: Str) -> Bool {
  (@one == a and @other == b) or (@one == b and @other == a)
}

pub fn Wall.is_inside(self, room: [Text]) -> Bool { room.has(@one) and room.has(@other) }

pub data Plan { sections: List<Section> = [], folding_walls: List<Wall> = [] }

// The page is sent the whole plan, since none of it is private.
pub Plan is Json

// Each id once, in the plan's order.
pub fn Plan.section_ids(self) -> List<Text> {
  claim result.all_distinct(id => id)
  claim every id in result {
    any section in @sections { section.id == id }
  }

  claim every section in @sections { result.has(section.id) }

  Set.of(@sections.map(section => section.id)).keys()
}

pub fn Plan.section(self, id: Str) -> Section? {
  @sections.first_where(section => section.id == id)
}

// A booking that has ended may have used a section that's no longer there.
pub fn Plan.section_name(self, id: Str) -> Text { @section(id)?.name else "A removed section" }

pub fn Plan.wall_name(self, wall: Wall) -> Text {
  "{@section_name(wall.one)} / {@section_name(wall.other)}"
}

pub fn Plan.folds_between(self, a: Str, b: Str) -> Bool {
  @folding_walls.any(wall => wall.is_between(a, b))
}

// Where a wall stands, or none if there can't be one between its sections.
pub fn Plan.border(self, wall: Wall) -> Border? {
  (one, other) = (try @section(wall.one), try @section(wall.other))
  one.area.border_with(other.area)
}

// Every wall that has a section on each side, whether or not it folds.
pub fn Plan.shared_walls(self) -> List<Wall> {
  var walls = List<Wall>()
  for i, one in @sections {
    for other in @sections[i + 1..] {
      if one.area.border_with(other.area) is not none {
        walls.push(Wall { one: one.id, other: other.id })
      }
    }
  }

  walls
}

// The part of the grid that the building takes up.
pub fn Plan.outline(self) -> Area {
  var outline = @sections.first()?.area else return grid.whole
  for section in @sections { outline = outline.stretched_over(section.area) }
  outline
}

pub fn Plan.empty_squares(self) -> List<Area> {
  var squares = List<Area>()
  for row in 1..=grid.rows {
    for column in 1..=grid.columns { squares.push(Area { column, row, width: 1, depth: 1 }) }
  }

  squares.filter(square => not @sections.any(section => section.area.overlaps(square)))
}

// The plan with a section and its folding walls taken out.
pub fn Plan.without(self, id: Str) -> Plan {
  Plan {
    sections: @sections.filter(section => section.id != id),
    folding_walls: @folding_walls.filter(wall => wall.one != id and wall.other != id),
  }
}

// Says why no real building could have this plan, or returns none if one could.
pub fn Plan.flaw(self) -> Text? {
  if @sections.size > max_sections { return "A hall can have up to {max_sections} sections." }
  for i, section in @sections {
    if section.flaw_among(@sections[..i]) is some(flaw) { return flaw }
  }

  stray = try @folding_walls.first_where(wall => @border(wall) is none)
  "The sections on each side of the folding wall {@wall_name(stray)} have to touch."
}

fn Section.flaw_among(self, others: [Section]) -> Text? {
  if not @area.is_on_grid() { return "{@name} would run off the edge of the plan." }
  for other in others {
    if unicode.name_key(other.name) == unicode.name_key(@name) {
      return "There's already a section called {other.name}."
    }

    if other.area.overlaps(@area) { return "{other.name} and {@name} would overlap." }
  }

  none
}
