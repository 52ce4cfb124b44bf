// Plays random steps against the real server and against a plain model of the brief, and compares
// what each allows and what each shows. The model shares no code with the server.
import calls { CallErrorKind, Edit, Seen }
import random { Rng }
import extra/data_table { Query }
import server/scenarios { TestClient, kill, start }
import ../share/answer { Answer }
import ../share/bird { Bird }
import ../share/candidate { Age, Candidate }
import ../share/ruling { Ruling }
import ./amending { Contents }
import ./asking
import ./board
import ./closing { Outlook }
import ./history { Happening }
import ./main { play }
import ./people { id_of }
import ./photos { png }
import ./reading { RuledOut, ShownThread }
import ./remarks
import ./replies { Effect }
import ./roles { Role }
import ./samples { alder, dusky, empid, least, willow }
import ./station { Station, open_station, seen_by }
import ./thread { Status }
import ./account

type Person = ann | tom | bo | cy | hana

type Pick =
  | least
  | willow
  | alder
  | young_least
  | young_dusky
  | adult_dusky
  | second_year_dusky
  | young_bells
  | adult_bells
  | second_year_bells

type Tick = candidate(Pick) | species_of(Pick) | age(Age)
type Position = Int where 0 <= it <= 5

// How many entries the history has gained since a reply was begun.
type Delay = Int where 0 <= it <= 3

// What someone does to a thread.
type Deed =
  | reply(Tick, Tick, Delay)
  | withdraw(Position)
  | identify
  | settle_species
  | give_up
  | reopen
  | add(Pick)
  | take_off(Pick)
  | correct
  | delete
  | add_photo
  | remove_photo
  | remark

// Whether a step is for the newest thread, or the one before it.
type Which = newer | older

type Step =
  | act(Person, Which, Deed)
  | post(Person)
  | set_role(by: Person, of: Person, role: Role)
  | restart

type Steps = List<Step> where it.size <= 24

table Pick.candidate(self) -> Candidate {
  :least             => least
  :willow            => willow
  :alder             => alder
  :young_least       => Candidate { ..least, age: :hy }
  :young_dusky       => Candidate { ..dusky, age: :hy }
  :adult_dusky       => Candidate { ..dusky, age: :ahy }
  :second_year_dusky => Candidate { ..dusky, age: :sy }
  :young_bells       => Candidate { species: "Bell's Vireo", age: :hy }
  :adult_bells       => Candidate { species: "Bells Vireo", age: :ahy }
  :second_year_bells => Candidate { species: "Bell’s-Vireo", age: :sy }
}

fn Tick.ruling(self) -> Ruling {
  match self {
    :candidate(pick) => :candidate(pick.candidate())
    :species_of(pick) => :species(pick.candidate().species)
    :age(age) => :age(age)
  }
}

fn reply_against(a: Pick, b: Pick) -> Deed { :reply(:candidate(a), :candidate(b), 0) }

fn candidates(picks: [Pick]) -> List<Candidate> { picks.map(pick => pick.candidate()) }
fn positions(count: Int) -> List<Int> { List.filled_by(count, i => Int(i)) }

// ## The model

// A species is known by the letters of its name.
fn letters_of(one: Candidate) -> Text {
  one.species.chars.filter(c => c is 'a'..='z' | 'A'..='Z').map(c => "{c}").join("")
}

// The birds that a candidate stands for, each as a species and a year. None here lives past 6.
fn birds(one: Candidate) -> List<(Text, Int)> {
  years: List<Int> = match one.age {
    some(:hy) => [1]
    some(:sy) => [2]
    some(:ty) => [3]
    some(:ahy) => [2, 3, 4, 5, 6]
    some(:asy) => [3, 4, 5, 6]
    some(:aty) => [4, 5, 6]
    none => [1, 2, 3, 4, 5, 6]
  }

  years.map(year => (letters_of(one), year))
}

fn share_a_bird(a: Pick, b: Pick) -> Bool {
  birds(a.candidate()).any(bird => birds(b.candidate()).has(bird))
}

fn Tick.birds(self) -> List<(Text, Int)> {
  match self {
    :candidate(pick) => birds(pick.candidate())
    :species_of(pick) => birds(Candidate { ..pick.candidate(), age: none })
    :age(age) => Pick.all.flat_map(pick => birds(Candidate { ..pick.candidate(), age }))
  }
}

fn Tick.is_offered(self, listed: [Pick]) -> Bool {
  match self {
    :candidate(pick) => listed.has(pick)
    :species_of(pick) => listed.any(it => it.candidate().species == pick.candidate().species)
    :age(_) => true
  }
}

fn excludes(ticks: [Tick], pick: Pick) -> Bool {
  ruled_out = ticks.flat_map(tick => tick.birds())
  birds(pick.candidate()).all(bird => ruled_out.has(bird))
}

data Said {
  author: Person,
  against: List<Tick>,
  withdrawn_by: Person? = none,
  is_outdated: Bool = false,
  is_before_askers_addition: Bool = false,
}

data Topic {
  id: Text,
  asker: Person,
  bird: Bird = empid(),
  listed: List<Pick> = [:least, :willow, :alder],
  said: List<Said> = [],
  status: Status = :open,
  times_reopened: Int = 0,
  history: List<(Text, Happening)> = [],
  photo_count: Int = 0,
  is_deleted: Bool = false,
}

fn Topic.left(self) -> List<Pick> {
  var left = copy @listed
  for one in @said {
    if one.withdrawn_by is none { left.retain(pick => not excludes(one.against, pick)) }
  }

  left
}

// This tries the withdrawal, and looks at what has come back.
fn Topic.restored_by(self, position: Int) -> List<Pick> {
  var trial = copy self
  if position < @said.size { trial.said[position].withdrawn_by = :hana }
  trial.left().filter(pick => not @left().has(pick))
}

fn Topic.named(self) -> List<Int> {
  positions(@said.size).filter(i => @left().is_empty() and not @restored_by(i).is_empty())
}

fn Topic.standing_against(self, pick: Pick) -> List<Int> {
  positions(@said.size)
    .filter(i => @said[i].withdrawn_by is none and excludes(@said[i].against, pick))
}

fn Topic.newest_standing(self) -> read Said? { @said.last_where(one => one.withdrawn_by is none) }

fn Topic.is_unchecked(self) -> Bool {
  @newest_standing() is some(one) and (one.is_outdated or one.is_before_askers_addition)
}

fn Topic.is_one_species_left(self) -> Bool {
  species = Set.of(candidates(@left()).map(one => letters_of(one)))
  @newest_standing() is not none and @left().size >= 2 and species.size == 1
}

fn Topic.stage_name(self) -> Str {
  match (@status, @left().size) {
    (:identified(_), _) => "identified"
    (:species_only(_), _) => "species_only"
    (:unresolved, _) => "unresolved"
    (:open, 0) => "nothing_left"
    (:open, 1) => "one_left"
    (:open, _) if @is_one_species_left() => "one_species_left"
    else => "narrowing"
  }
}

fn Topic.corrected(self) -> Bird { Bird { ..@bird, band_number: "{@history.size}" } }

fn Topic.effect(self, position: Int) -> Effect {
  restores = candidates(@restored_by(position))
  Effect { id: @id, position, remaining: candidates(@left()), restores }
}

fn Topic.outlook(self) -> Outlook {
  Outlook { id: @id, bird: @bird, remaining: candidates(@left()), times_reopened: @times_reopened }
}

fn Topic.contents(self) -> Contents { Contents { id: @id, event_count: @history.size } }

fn Topic.begun_at(self, delay: Delay) -> Size { max(0, @history.size - delay) }

fn Topic.is_relisted_by_another(self, who: Person, delay: Delay) -> Bool {
  @history[@begun_at(delay)..].any(
    ((actor, what)) => actor != who.name and what is :added(_) | :took_off(_)
  )
}

fn Topic.permits(self, who: Person, role: Role, deed: Deed) -> Bool {
  (is_open, is_asker) = (@status is :open, who == @asker)
  (is_bander, is_head) = (role is :bander | :head_bander, role is :head_bander)
  match deed {
    :reply(_, _, _) => is_open and is_bander
    :withdraw(i) =>
      is_open and @said[i].withdrawn_by is none and (who == @said[i].author or is_head)
    :identify | :settle_species | :give_up | :remove_photo => is_open and (is_asker or is_head)
    :reopen => not is_open and (is_asker or is_bander)
    :add(_) => is_open and (is_asker or is_bander)
    :take_off(_) => is_open and is_asker and @said.is_empty()
    :correct | :add_photo => is_open and is_asker
    :delete => is_open and (is_asker or is_head) and @said.is_empty()
    :remark => true
  }
}

// Returns none if the deed has to be accepted.
fn Topic.refusal(self, who: Person, role: Role, deed: Deed) -> CallErrorKind? {
  if @is_deleted or (deed is :withdraw(i) and i >= @said.size) { return :not_found }
  if not @permits(who, role, deed) { return :forbidden }
  match deed {
    :reply(_, _, delay) if @is_relisted_by_another(who, delay) => :invalid
    :reply(a, b, _) if not a.is_offered(@listed) or not b.is_offered(@listed) => :invalid
    :reply(a, b, _) if not @listed.any(pick => excludes([a, b], pick)) => :invalid
    :identify if @left().size != 1 => :invalid
    :settle_species if not @is_one_species_left() => :invalid
    :identify | :settle_species if role is :trainee and @is_unchecked() => :forbidden
    :add(pick) if @listed.any(other => share_a_bird(pick, other)) => :invalid
    :take_off(pick) if not @listed.has(pick) => :not_found
    :take_off(_) if @listed.size == 2 => :invalid
    :add_photo if @photo_count == 6 => :invalid
    :remove_photo if @photo_count == 0 => :not_found
    else => none
  }
}

fn Topic.apply(edit self, who: Person, deed: Deed) {
  what: Happening = match deed {
    :reply(a, b, _) => {
      @said.push(Said { author: who, against: [a, b] })
      :replied(@said.size - 1)
    }
    :withdraw(i) => {
      @said[i].withdrawn_by = who
      :withdrew(i)
    }
    :identify => {
      answer = @left()[0].candidate()
      @status = :identified(answer)
      :identified(answer)
    }
    :settle_species => {
      left = candidates(@left())
      ages = left.map(one => one.age else panic("it would overlap the others"))
      answer = Answer { species: left[0].species, ages }
      @status = :species_only(answer)
      :settled_species(answer)
    }
    :give_up => {
      @status = :unresolved
      :gave_up("Stuck.")
    }
    :reopen => {
      (@status, @times_reopened) = (:open, @times_reopened + 1)
      :reopened("Again.")
    }
    :add(pick) => {
      if who == @asker {
        for edit one in @said { one.is_before_askers_addition = true }
      }

      @listed.push(pick)
      :added(pick.candidate())
    }
    :take_off(pick) => {
      @listed.retain(other => other != pick)
      :took_off(pick.candidate())
    }
    :correct => {
      for edit one in @said { one.is_outdated = true }
      corrected = @corrected()
      :corrected(replace(edit @bird, copy corrected), corrected)
    }
    :delete => {
      @is_deleted = true
      return
    }
    :add_photo => {
      @photo_count += 1
      :added_photo
    }
    :remove_photo => {
      @photo_count -= 1
      :removed_photo
    }
    :remark => :remarked("Odd.")
  }

  @history.push((Text(who.name), what))
}

data Model {
  topics: List<Topic>,
  account_ids: List<Text>,                                                   // by Person
  roles: List<Role> = [:trainee, :trainee, :bander, :bander, :head_bander],  // by Person
}

fn Model.role_of(self, who: Person) -> Role { @roles[Int(who)] }

fn Model.index_of(self, which: Which) -> Int { @topics.size - 1 - Int(which) }

fn Model.refusal(self, step: Step) -> CallErrorKind? {
  match step {
    :act(who, which, deed) => @topics[@index_of(which)].refusal(who, @role_of(who), deed)
    :set_role(by, of, _) if @role_of(by) is not :head_bander or by == of => :forbidden
    else => none
  }
}

// ## The server

fn client(at: Station, who: Person) -> TestClient {
  copy [at.ann, at.tom, at.bo, at.cy, at.hana][Int(who)]
}

// What the person saw comes from the model, so the call is made even if the thread has gone.
fn send(by: TestClient, topic: Topic, deed: Deed) {
  (id, seen) = (topic.id, Seen.of(topic.outlook()))
  match deed {
    :reply(a, b, delay) => {
      (record, begun_at) = (Seen.of(topic.bird), topic.begun_at(delay))
      by.send(
        Server.replies.rule_out(id, record, begun_at, [a.ruling(), b.ruling()], :bill, "Wide.")
      )
    }
    :withdraw(i) =>
      by.send(Server.replies.withdraw(Seen.of(topic.effect(i)), Seen.of(topic.bird), "Unsure."))
    :identify => by.send(Server.closing.identify(seen))
    :settle_species => by.send(Server.closing.settle_species(seen))
    :give_up => by.send(Server.closing.give_up(seen, "Stuck."))
    :reopen => by.send(Server.closing.reopen(seen, "Again."))
    :add(pick) => by.send(Server.amending.add_candidate(id, pick.candidate()))
    :take_off(pick) => by.send(Server.amending.remove_candidate(id, pick.candidate()))
    :correct => _ = by.send(Server.amending.correct(id, Edit.of(topic.bird, topic.corrected())))
    :delete => by.send(Server.amending.delete(Seen.of(topic.contents())))
    :add_photo => by.send(Server.photos.add(id, png()))
    :remove_photo => {
      photo_id = if topic.photo_count == 0 { "none" } else { copy seen_by(by, id).photo_ids[0] }
      by.send(Server.photos.remove(id, photo_id))
    }
    :remark => by.send(Server.remarks.add(id, "Odd."))
  }
}

// ## Comparing them

fn expect_same_thread(shown: ShownThread, topic: Topic) {
  expect shown.asker == topic.asker.name and shown.bird == topic.bird
  expect shown.candidates == candidates(topic.listed)
  expect shown.remaining == candidates(topic.left())
  expect shown.ruled_out
    == topic.listed.filter(pick => not topic.left().has(pick)).map(pick => RuledOut {
      candidate: pick.candidate(),
      excluded_by: topic.standing_against(pick),
    })

  expect shown.blockers == topic.named()
  expect shown.status == topic.status and shown.stage.name == topic.stage_name()
  expect shown.outlook == topic.outlook() and shown.photo_ids.size == topic.photo_count
  expect shown.contents == topic.contents()
  expect shown.events.map(it => (copy it.actor, copy it.what)) == topic.history
}

fn expect_same_replies(shown: ShownThread, topic: Topic, reader: Person) {
  expect shown.replies.size == topic.said.size
  for i, reply in shown.replies {
    said = topic.said[i]
    expect reply.author == said.author.name and reply.is_mine == (said.author == reader)
    expect reply.rulings == Set.of(said.against.map(tick => tick.ruling())).into_list()
    expect reply.excludes
      == candidates(topic.listed.filter(pick => topic.standing_against(pick).has(i)))
    expect reply.effect == topic.effect(i)
    expect reply.predates_correction == said.is_outdated
    expect reply.withdrawal.map(it => (copy it.by, it.is_by_author))
      == said.withdrawn_by.map(who => (Text(who.name), who == said.author))
  }
}

fn expect_same_offer(shown: ShownThread, topic: Topic, reader: Person, role: Role) {
  closing_deed: Deed = match topic.stage_name() {
    "one_left" => :identify
    "one_species_left" => :settle_species
    else => return
  }

  newest = topic.newest_standing() else panic("something has ruled out the rest")
  expect (shown.amended.has_corrected, shown.amended.has_added)
    == (newest.is_outdated, newest.is_before_askers_addition)
  expect shown.may_identify == (topic.refusal(reader, role, closing_deed) is none)
}

// This reads every thread, since a step mustn't change any but its own.
fn expect_same(at: Station, model: Model, reader: Person) {
  expect client(at, reader).send(Server.account.me()).role == model.role_of(reader)
  rows = client(at, reader).send(Server.board.list(Query { page_size: 100 })).rows
  expect rows.size == model.topics.count(topic => not topic.is_deleted)
  for topic in model.topics {
    if topic.is_deleted {
      expect seen_by(client(at, reader), topic.id) fails e and e.kind is :not_found
      continue
    }

    shown = seen_by(client(at, reader), topic.id)
    expect_same_thread(shown, topic)
    expect_same_replies(shown, topic, reader)
    expect_same_offer(shown, topic, reader, model.role_of(reader))

    row = rows.first_where(it => it.id == topic.id) else panic("the list leaves out a thread")
    expect row.remaining == candidates(topic.left()).map(one => one.label())
    expect row.stage.name == topic.stage_name()
  }
}

// If the server refuses the step, this fails, and leaves the model as it was.
fn try_step(at: Station, edit model: Model, step: Step) {
  match step {
    :act(who, which, deed) => {
      edit topic = model.topics[model.index_of(which)]
      send(client(at, who), topic, deed)
      topic.apply(who, deed)
    }
    :set_role(by, of, role) => {
      client(at, by).send(Server.people.set_role(model.account_ids[Int(of)], role))
      model.roles[Int(of)] = role
    }
    :post(who) => {
      listed: List<Pick> = if model.topics.size % 2 == 1 {
        [:adult_dusky, :willow, :young_dusky]
      } else {
        [:adult_bells, :willow, :young_bells]
      }

      id = client(at, who).send(Server.asking.ask(empid(), candidates(listed)))
      model.topics.push(Topic { id, asker: who, listed })
    }
    :restart => {
      kill()
      start([])
    }
  }
}

fn take_step(at: Station, edit model: Model, step: Step) {
  if model.refusal(step) is some(kind) {
    expect try_step(at, edit model, step) fails e and e.kind == kind
  } else {
    try_step(at, edit model, step)
  }

  expect_same(at, model, reader: if step is :act(who, _, _) { who } else { :tom })
}

// Ann's thread has one candidate left, which puts both closing and a contradiction a step away.
// Cy's has no reply, so it can still be deleted or lose a candidate.
fn begin(at: Station) -> Model {
  account_ids = Person.all.map(who => id_of(at.hana, who.name))
  var model = Model { topics: [Topic { id: at.id, asker: :ann }], account_ids }
  take_step(at, edit model, :post(:cy))
  take_step(at, edit model, :act(:bo, :older, reply_against(:willow, :alder)))
  model
}

test "the server agrees with a plain model of the brief" (steps: Steps) with scenarios {
  set_time_limit(5m)
  play(() => {
    at = open_station()
    var model = begin(at)
    for step in steps { take_step(at, edit model, step) }
  })
}

// Whether a thread is unchecked turns on the order of a few deeds, so this tries every order of
// three. The first reply has left Least, and an added candidate takes its place.
test "they agree on a trainee's closing, whatever came after the first reply" with scenarios {
  set_time_limit(5m)
  moves: List<List<(Person, Deed)>> = [
    [(:ann, :correct)],
    [(:cy, reply_against(:least, :least)), (:ann, :add(:young_dusky))],
    [(:cy, reply_against(:least, :least)), (:cy, :add(:young_dusky))],
    [(:cy, reply_against(:willow, :willow))],
    [(:cy, :withdraw(1))],
  ]

  deeds = each(moves) + each(moves) + each(moves)
  play(() => {
    at = open_station()
    var model = begin(at)
    for (who, deed) in deeds { take_step(at, edit model, :act(who, :older, deed)) }
    take_step(at, edit model, :act(:ann, :older, :identify))
  })
}

// ## Long walks
// Most generated steps are refused, so the test above seldom gets far into a thread. These walks
// prefer a step that's allowed.

fn any_of<T: Copy>(edit rng: Rng, items: [T]) -> T { copy items[rng.below(items.size)] }

fn draw_tick(edit rng: Rng) -> Tick {
  (pick, age) = (any_of(edit rng, Pick.all), any_of(edit rng, Age.all))
  any_of(edit rng, [Tick.candidate(pick), :species_of(pick), :age(age)])
}

// Returns a step of each kind. The first five reply, withdraw and close on an answer, and are taken
// more often.
fn draw_steps(edit rng: Rng) -> List<Step> {
  (who, other) = (any_of(edit rng, Person.all), any_of(edit rng, Person.all))
  a = any_of(edit rng, Pick.all)
  (first, second) = (draw_tick(edit rng), draw_tick(edit rng))
  which = any_of(edit rng, Which.all)
  deeds: List<Deed> = [
    :reply(first, second, 0),
    :reply(first, first, Delay(rng.below(4))),
    :withdraw(Position(rng.below(6))),
    :identify,
    :settle_species,
    :give_up,
    :reopen,
    :add(a),
    :take_off(a),
    :correct,
    :delete,
    :add_photo,
    :remove_photo,
    :remark,
  ]

  deeds.map(deed => Step.act(who, which, deed))
    + [Step.set_role(who, other, any_of(edit rng, Role.all)), :post(who), :restart]
}

// Returns a step of that kind, which the model allows if any of a few tries is.
fn draw_likely(edit rng: Rng, model: Model, kind: Int) -> Step {
  for _ in 0..4 {
    step = draw_steps(edit rng)[kind]
    if model.refusal(step) is none { return step }
  }

  copy draw_steps(edit rng)[kind]
}

test "they agree over long walks, in which every kind of step is accepted" with scenarios {
  set_time_limit(5m)
  var spare = random.new(0)
  kind_count = draw_steps(edit spare).size
  var accepted = List.filled(kind_count, 0), contradictions = 0, arrivals_ruled_out = 0
  for seed in 0..12 {
    play(() => {
      at = open_station()
      var rng = random.new(seed), model = begin(at)
      for _ in 0..120 {
        kind = if rng.chance(0.3) { rng.below(5) } else { rng.below(kind_count) }
        step = draw_likely(edit rng, model, kind)
        is_accepted = model.refusal(step) is none
        if is_accepted { accepted[kind] += 1 }
        take_step(at, edit model, step)
        if model.topics.any(topic => topic.named().size > 1) { contradictions += 1 }
        if is_accepted and step is :act(_, which, :add(pick)) {
          if not model.topics[model.index_of(which)].left().has(pick) { arrivals_ruled_out += 1 }
        }
      }
    })
  }

  expect accepted.all(count => count > 0) and contradictions > 0 and arrivals_ruled_out > 0
}
