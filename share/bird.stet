// What was written down while a bird was in the hand. A form shows the message after each `where`.
import time

pub const max_photos = 6

pub type Title = Text
  where not it.is_blank() and it.char_count() <= 120, "Enter a title of up to 120 characters."

pub type Description = Text
  where not it.is_blank() and it.char_count() <= 4_000,
    "Describe the bird in up to 4,000 characters."

pub type BandNumber = Text where it.char_count() <= 20, "A band number has up to 20 characters."

pub type Tenths = Decimal(1)

pub type Millimeters = Tenths where 0.0 < it <= 1000.0, "Enter a length of up to 1,000 mm."
pub type Grams = Tenths where 0.0 < it <= 20000.0, "Enter a mass of up to 20,000 g."
pub type FatScore = Int where 0 <= it <= 7, "Fat is scored from 0 to 7."
pub type SkullScore = Int where 0 <= it <= 6, "The skull is scored from 0 to 6."

pub data Bird {
  title: Title,
  caught_on: time.Date,
  description: Description,
  band_number: BandNumber = "",
  wing: Millimeters? = none,
  tail: Millimeters? = none,
  bill: Millimeters? = none,
  mass: Grams? = none,
  fat: FatScore? = none,
  skull: SkullScore? = none,
}

// One line of a record. Its value is none if that wasn't measured.
pub data Fact { key label: Text, value: Text? }

pub fn Bird.measurements(self) -> List<Fact> {
  [
    Fact { label: "Wing", value: @wing.map(it => "{it} mm") },
    Fact { label: "Tail", value: @tail.map(it => "{it} mm") },
    Fact { label: "Bill", value: @bill.map(it => "{it} mm") },
    Fact { label: "Mass", value: @mass.map(it => "{it} g") },
    Fact { label: "Fat", value: @fat.map(it => "{it}") },
    Fact { label: "Skull", value: @skull.map(it => "{it}") },
  ]
}

// All of the record but its description.
pub fn Bird.facts(self) -> List<Fact> {
  heading: List<Fact> = [
    Fact { label: "Title", value: Text(@title) },
    Fact { label: "Caught on", value: "{@caught_on}" },
    Fact { label: "Band", value: if @band_number.is_blank() { none } else { Text(@band_number) } },
  ]

  heading + @measurements()
}
