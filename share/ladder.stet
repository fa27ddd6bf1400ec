// The club's grades, from the lowest up. A grade is known by its position, so everyone starts at 0.
import json { Json }

pub type GradeName = Text
  where not it.is_blank() and it.char_count() <= 30, "Enter a name of up to 30 characters."

pub type Target = Int where 1 <= it <= 999, "Choose a number from 1 to 999."

// A grade above the lowest, and the points that have to be won in the one below it.
pub data Step { name: GradeName, points: Target }

pub const max_steps = 11

pub data Ladder { lowest: GradeName, steps: List<Step> }
  where 1 <= steps.size <= max_steps, "A club has from 2 to 12 grades."

// Members see the whole of a Ladder, and the secretary sets the whole of it.
pub Ladder is Json
pub Step is Json

// What a new club starts with.
pub fn usual() -> Ladder {
  Ladder {
    lowest: "Novice",
    steps: [
      Step { name: "Intermediate", points: 6 },
      Step { name: "Advanced", points: 8 },
      Step { name: "Salon", points: 12 },
      Step { name: "Master", points: 16 },
    ],
  }
}

pub fn Ladder.top(self) -> Size { @steps.size }

pub fn Ladder.name_of(self, grade: Size) -> Text {
  if grade == 0 { @lowest } else { @steps[grade - 1].name }
}

// From the lowest up.
pub fn Ladder.names(self) -> List<GradeName> { [@lowest] + @steps.map(step => step.name) }

// The step that leads up from this grade. The top one has none.
pub fn Ladder.step_from(self, grade: Size) -> Step? { @steps.get(grade) }

expect usual().name_of(0) == "Novice" and usual().name_of(usual().top()) == "Master"
expect usual().step_from(1) == Step { name: "Advanced", points: 8 } and usual().step_from(4) is none
