// Species that North American stations often handle, with their four-letter codes. The forms
// suggest these, and any other name can be typed.
import text_search
import ./spelling

// The checklist's name for what was typed, if that's one of its names or codes.
pub fn name_for(typed: Str) -> Text? {
  wanted = spelling.as_it_reads(typed)
  found = species.first_where(((code, name)) => {
    text_search.equals_no_case(code, wanted) or text_search.equals_no_case(name, wanted)
  })

  if found is some((_, name)) { copy name } else { spelling_of(typed) }
}

// How the checklist spells this species, if it has it. A code isn't a spelling.
fn spelling_of(name: Str) -> Text? {
  key = spelling.species_key(name)
  found = try names_by_key.get(key)

  // A proof can't look inside the table, so the claim on `respelled` rests on this.
  if spelling.species_key(found) != key { panic("each name is under its own key") }
  copy found
}

const names_by_key = Map.of(species, ((_, name)) => (spelling.species_key(name), copy name))

pub fn respelled(name: Str) -> Text {
  claim spelling.species_key(result) == spelling.species_key(name)

  spelling_of(name) else Text(name)
}

// Returns the codes and names that have `typed` in them. A whole code or name gives its species
// alone, since Enter can take a suggestion, and NAWA is also in "LouisiaNA WAterthrush".
pub fn search(typed: Str) -> List<(Text, Text)> {
  if name_for(typed) is some(meant) { return species.filter(((_, name)) => name == meant) }
  (wanted, letters) = (spelling.as_it_reads(typed), spelling.species_letters(typed))
  species.filter(((code, name)) => {
    text_search.contains("{code} {name}", wanted)
      or text_search.contains(spelling.species_letters(name), letters)
  })
}

const species: List<(Text, Text)> = [
  ("SSHA", "Sharp-shinned Hawk"),
  ("COHA", "Cooper's Hawk"),
  ("NSWO", "Northern Saw-whet Owl"),
  ("RTHU", "Ruby-throated Hummingbird"),
  ("BCHU", "Black-chinned Hummingbird"),
  ("RUHU", "Rufous Hummingbird"),
  ("ALHU", "Allen's Hummingbird"),
  ("DOWO", "Downy Woodpecker"),
  ("HAWO", "Hairy Woodpecker"),
  ("WEWP", "Western Wood-Pewee"),
  ("EAWP", "Eastern Wood-Pewee"),
  ("YBFL", "Yellow-bellied Flycatcher"),
  ("ACFL", "Acadian Flycatcher"),
  ("ALFL", "Alder Flycatcher"),
  ("WIFL", "Willow Flycatcher"),
  ("LEFL", "Least Flycatcher"),
  ("HAFL", "Hammond's Flycatcher"),
  ("GRFL", "Gray Flycatcher"),
  ("DUFL", "Dusky Flycatcher"),
  ("WEFL", "Western Flycatcher"),
  ("EAPH", "Eastern Phoebe"),
  ("CAVI", "Cassin's Vireo"),
  ("BHVI", "Blue-headed Vireo"),
  ("PHVI", "Philadelphia Vireo"),
  ("WAVI", "Warbling Vireo"),
  ("REVI", "Red-eyed Vireo"),
  ("CACH", "Carolina Chickadee"),
  ("BCCH", "Black-capped Chickadee"),
  ("RCKI", "Ruby-crowned Kinglet"),
  ("GCKI", "Golden-crowned Kinglet"),
  ("BRCR", "Brown Creeper"),
  ("WIWR", "Winter Wren"),
  ("MAWR", "Marsh Wren"),
  ("GRCA", "Gray Catbird"),
  ("VEER", "Veery"),
  ("GCTH", "Gray-cheeked Thrush"),
  ("BITH", "Bicknell's Thrush"),
  ("SWTH", "Swainson's Thrush"),
  ("HETH", "Hermit Thrush"),
  ("WOTH", "Wood Thrush"),
  ("AMRO", "American Robin"),
  ("HOFI", "House Finch"),
  ("PUFI", "Purple Finch"),
  ("CAFI", "Cassin's Finch"),
  ("PISI", "Pine Siskin"),
  ("AMGO", "American Goldfinch"),
  ("CHSP", "Chipping Sparrow"),
  ("CCSP", "Clay-colored Sparrow"),
  ("FISP", "Field Sparrow"),
  ("BRSP", "Brewer's Sparrow"),
  ("FOSP", "Fox Sparrow"),
  ("DEJU", "Dark-eyed Junco"),
  ("WCSP", "White-crowned Sparrow"),
  ("WTSP", "White-throated Sparrow"),
  ("SAVS", "Savannah Sparrow"),
  ("SOSP", "Song Sparrow"),
  ("LISP", "Lincoln's Sparrow"),
  ("SWSP", "Swamp Sparrow"),
  ("OROR", "Orchard Oriole"),
  ("BUOR", "Bullock's Oriole"),
  ("BAOR", "Baltimore Oriole"),
  ("OVEN", "Ovenbird"),
  ("LOWA", "Louisiana Waterthrush"),
  ("NOWA", "Northern Waterthrush"),
  ("BAWW", "Black-and-white Warbler"),
  ("TEWA", "Tennessee Warbler"),
  ("OCWA", "Orange-crowned Warbler"),
  ("NAWA", "Nashville Warbler"),
  ("CONW", "Connecticut Warbler"),
  ("MGWA", "MacGillivray's Warbler"),
  ("MOWA", "Mourning Warbler"),
  ("COYE", "Common Yellowthroat"),
  ("AMRE", "American Redstart"),
  ("CMWA", "Cape May Warbler"),
  ("MAWA", "Magnolia Warbler"),
  ("BBWA", "Bay-breasted Warbler"),
  ("BLBW", "Blackburnian Warbler"),
  ("YEWA", "Yellow Warbler"),
  ("CSWA", "Chestnut-sided Warbler"),
  ("BLPW", "Blackpoll Warbler"),
  ("BTBW", "Black-throated Blue Warbler"),
  ("PIWA", "Pine Warbler"),
  ("YRWA", "Yellow-rumped Warbler"),
  ("CAWA", "Canada Warbler"),
  ("WIWA", "Wilson's Warbler"),
  ("SUTA", "Summer Tanager"),
  ("SCTA", "Scarlet Tanager"),
  ("RBGR", "Rose-breasted Grosbeak"),
  ("BHGR", "Black-headed Grosbeak"),
  ("LAZB", "Lazuli Bunting"),
  ("INBU", "Indigo Bunting"),
]
