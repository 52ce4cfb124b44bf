// The list of threads, and the ones that are waiting for this person.
import fields
import text_search
import extra/data_table { Query, ServerPage }
import server/backend { User }
import ../share/candidate { labels }
import ../share/species_search { SearchedName, is_in_a_name }
import ../share/spelling
import ./access
import ./account { name_of }
import ./elimination
import ./history
import ./stage { Stage, is_stage_of, stage_of }
import ./state { State }
import ./thread { Thread }
import ./unchecked

pub data Summary {
  key id: Text,
  title: Text,
  asker: Text,
  stage: Stage,
  remaining: List<Text>,
  candidate_count: Int,
  active_at: Moment,
}

pub Summary is fields.Fields

fn summarize(db: State, id: Str, post: Thread) -> Summary {
  claim result.id == id and is_stage_of(result.stage, post)
  claim result.candidate_count == post.candidates.size
  claim result.remaining
    == post.candidates.filter(it => elimination.remains(post, it)).map(it => it.label())

  Summary {
    id,
    title: post.bird.title,
    asker: name_of(db, post.asker_id),
    stage: stage_of(post),
    remaining: labels(elimination.remaining(post)),
    candidate_count: post.candidates.size,
    active_at: history.last_active(db, id) else post.asked_at,
  }
}

// Reading a query takes much longer as it grows, and each of its words is tried on every thread.
const max_query_bytes = 200

fn shortened(query: Query) -> Query {
  Query {
    search: spelling.as_it_reads(query.search.first_bytes(max_query_bytes)),
    filter: query.filter.first_bytes(max_query_bytes),
    sort: query.sort.first_bytes(max_query_bytes),
  }
}

export query list(user: User, db: State, query: Query) -> ServerPage<Summary> {
  wanted = shortened(query)
  (words, stages) = (wanted.search_words(), wanted.filter_values("stage"))
  var found = List<Summary>()
  for row in access.all_threads(db, user) {
    post = row.value()
    if not stages.is_empty() and not stages.has(stage_of(post).name) { continue }
    if has_words(db, post, words) { found.push(summarize(db, row.key(), post)) }
  }

  order = wanted.order("-active_at")
  match order.field {
    "title" => found.sort_by(it => text_search.fold(it.title))
    "asker" => found.sort_by(it => text_search.fold(it.asker))
    "stage" => found.sort_by(it => Int(it.stage))
    else => found.sort_by(it => it.active_at)
  }

  if order.is_descending { found.reverse() }
  query.page_of(found)
}

fn has_words(db: State, post: Thread, words: [Text]) -> Bool {
  if words.is_empty() { return true }
  (about, species) = (post.bird, labels(post.candidates).join(" "))
  text =
    "{about.title} {about.band_number} {about.description} {species} {name_of(db, post.asker_id)}"
  folded = text_search.fold(spelling.as_it_reads(text))  // The words are already folded.

  // This runs for every thread, and making the species' names ready is the slow part. So that waits
  // for a word that isn't in the text as typed, and the words before it aren't looked for again.
  first_missing = words.find_where(word => not folded.contains(word)) else return true
  names = post.candidates.map(one => SearchedName(one.species))
  words[first_missing..].all(word => is_in_a_name(word, names) or folded.contains(word))
}

// Why a thread is waiting for someone, most pressing first.
pub table Errand | prompt: Str {
  untangle       | "Nothing is left"
  close          | "Ready to close"
  answer         | "Can you rule anything out?"
}

pub data Waiting { errand: Errand, summary: Summary }
pub data Overview { waiting: List<Waiting>, waiting_count: Int }

const max_waiting = 6

// Within each errand the oldest thread comes first, so that none is forgotten.
export query overview(user: User, db: State) -> Overview {
  var waiting = List<Waiting>()
  for row in access.all_threads(db, user) {
    post = row.value()
    errand = errand_for(db, user, row.key(), post) else continue
    waiting.push(Waiting { errand, summary: summarize(db, row.key(), post) })
  }

  waiting.sort_by(it => Int(it.errand))
  waiting_count = waiting.size
  waiting.truncate(min(max_waiting, waiting_count))
  Overview { waiting, waiting_count }
}

fn errand_for(db: State, user: User, id: Str, post: Thread) -> Errand? {
  allowed = access.allowed(user, post)
  is_asker = post.asker_id == user.id
  has_replied = post.replies.any(reply => reply.author_id == user.id)
  match stage_of(post) {
    :nothing_left if allowed.has(:close) or can_unblock(user, post) => :untangle
    :one_left | :one_species_left
      if allowed.has(:close) and can_close_on_answer(db, user, id, post) => :close
    :narrowing | :one_species_left if allowed.has(:rule_out) and not is_asker and not has_replied =>
      :answer
    else => none
  }
}

fn can_close_on_answer(db: State, user: User, id: Str, post: Thread) -> Bool {
  amended = unchecked.amendments(post, history.events_of(db, id))
  access.refusal_to_close_on_answer(user, post, amended) is none
}

fn can_unblock(user: User, post: Thread) -> Bool {
  elimination.blockers(post)
    .any(i => access.withdrawal_refusal(user, post, post.replies[i]) is none)
}
