// How a search finds a species, in the list of threads and in the field notes.
import text_search
import ./spelling

// A species' name, made ready to be searched. That's worth doing once for all of a search's words.
pub type SearchedName { letters: Text }

pub fn SearchedName.new(species: Str) -> SearchedName {
  SearchedName { letters: spelling.species_letters(text_search.fold(species)) }
}

// Whether the word is part of one name, leaving apostrophes, hyphens and spaces out of both. A word
// that has nothing else is part of none. It has to be folded, as those of `Query.search_words` are.
pub fn is_in_a_name(word: Str, names: [SearchedName]) -> Bool {
  letters = spelling.species_letters(word)
  not letters.is_empty() and names.any(name => name.letters.contains(letters))
}
