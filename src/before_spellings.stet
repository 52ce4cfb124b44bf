// Threads from when a dropped apostrophe, hyphen or space made another species. Such a thread could
// be closed on "Swainson's Thrush" after "Swainsons Thrush" was ruled out. That ruling now covers
// both, but a closed thread has to keep its answer.
import unicode
import server/store
import ../share/bird { Bird }
import ../share/candidate { Candidate }
import ../share/ruling { Ruling, covered }
import ../share/spelling
import ./thread { Reply, Status }

pub data ThreadV1 {
  asker_id: Text,
  asked_at: Moment,
  bird: Bird,
  candidates: List<Candidate>,
  replies: List<Reply> = [],
  status: Status = :open,
  times_reopened: Int = 0,
}

pub ThreadV1 is store.Row

// Returns the candidates that the thread was closed on, if it lists their species in another
// spelling too. Rulings name only listed spellings, so no other thread's answer is at risk.
pub fn ThreadV1.to_spare(self) -> List<Candidate> {
  claim if @status is :open | :unresolved { result.is_empty() }

  species = match @status {
    :identified(one) => one.species
    :species_only(answer) => answer.species
    :open | :unresolved => return []
  }

  of_species = @candidates.filter(one => one.species_key() == spelling.species_key(species))
  if of_species.all(one => were_one_species(one.species, species)) { return [] }
  of_species.filter(one => not @replies.any(reply => used_to_exclude(reply, one)))
}

fn were_one_species(a: Str, b: Str) -> Bool { old_species_key(a) == old_species_key(b) }

fn used_to_exclude(reply: Reply, one: Candidate) -> Bool {
  rulings = reply.rulings.filter(it => used_to_bear_on(it, one))
  reply.withdrawal is none and (reply.ticked.has(one) or covered([one], rulings).has(one))
}

fn used_to_bear_on(ruling: Ruling, one: Candidate) -> Bool {
  match ruling {
    :candidate(other) => were_one_species(other.species, one.species)
    :species(name) => were_one_species(name, one.species)
    :age(_) => true
  }
}

// How those releases compared species. It's a copy of what share/spelling.stet then had, so that a
// change to how people's names are compared can't change how old threads are read.
fn old_species_key(name: Str) -> Text {
  var visible = ""
  for c in name.chars {
    if not unicode.is_default_ignorable(c) { visible.push_char(old_plain_mark(c)) }
  }

  unicode.name_key(unicode.words(visible).join(" "))
}

table old_plain_mark(c: Char) -> Char {
  '‘' or '’' or 'ʼ' or '´' or '`' or '′' => '\''
  '‐' or '‑' or '‒' or '–' or '—' or '−' => '-'
  else                                   => c
}
