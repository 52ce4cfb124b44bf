// Plays random steps against the real server and against a plain model of the brief, and compares
// what each allows and what each shows. The model shares no code with the server.
import calls { Seen }
import server/scenarios { TestClient, kill, start }
import ../share/candidate { Candidate }
import ./amending
import ./closing
import ./main { play }
import ./reading { RuledOut }
import ./samples { alder, least, willow }
import ./station { Station, exclude, open_station, outlook, seen_by, take_back }

type Person = ann | tom | bo | cy | hana
type Pick = Int where 0 <= it <= 3
type Position = Int where 0 <= it <= 5

type Step =
  | reply(Person, Pick, Pick)
  | withdraw(Person, Position)
  | identify(Person)
  | give_up(Person)
  | reopen(Person)
  | add_fourth(Person)
  | restart

type Steps = List<Step> where it.size <= 24

const birds: List<Candidate> = [least, willow, alder, Candidate { ..least, age: :hy }]

data Said { author: Person, against: List<Int>, withdrawn_by: Person? = none }
data Model { listed: Int = 3, said: List<Said> = [], is_open: Bool = true, answer: Int? = none }

fn Model.left(self) -> List<Int> {
  var left = positions(@listed)
  for one in @said {
    if one.withdrawn_by is none { left.retain(i => not one.against.has(i)) }
  }

  left
}

// This tries the withdrawal, and looks at what has come back.
fn Model.restored_by(self, position: Int) -> List<Int> {
  var trial = copy self
  trial.said[position].withdrawn_by = :hana
  trial.left().filter(i => not @left().has(i))
}

fn Model.named(self) -> List<Int> {
  positions(@said.size).filter(i => @left().is_empty() and not @restored_by(i).is_empty())
}

fn Model.standing_against(self, pick: Int) -> List<Int> {
  positions(@said.size).filter(i => @said[i].withdrawn_by is none and @said[i].against.has(pick))
}

fn positions(count: Int) -> List<Int> { List.filled_by(count, i => Int(i)) }
fn birds_at(picks: [Int]) -> List<Candidate> { picks.map(i => copy birds[i]) }

fn is_bander(who: Person) -> Bool { who is :bo | :cy | :hana }

fn Model.allows(self, step: Step) -> Bool {
  match step {
    :reply(who, a, b) => @is_open and is_bander(who) and max(a, b) < @listed
    :withdraw(who, i) =>
      @is_open and @said[i].withdrawn_by is none and (who == @said[i].author or who is :hana)
    :identify(who) => @is_open and who is :ann | :hana and @left().size == 1
    :give_up(who) => @is_open and who is :ann | :hana
    :reopen(who) => not @is_open and who is not :tom
    :add_fourth(who) => @is_open and who is not :tom and @listed == 3
    :restart => true
  }
}

fn Model.apply(edit self, step: Step) {
  match step {
    :reply(who, a, b) => @said.push(Said { author: who, against: [a, b] })
    :withdraw(who, i) => @said[i].withdrawn_by = who
    :identify(_) => (@is_open, @answer) = (false, some(@left()[0]))
    :give_up(_) => @is_open = false
    :reopen(_) => (@is_open, @answer) = (true, none)
    :add_fourth(_) => @listed = 4
    :restart => {}
  }
}

fn client(at: Station, who: Person) -> TestClient {
  copy [at.ann, at.tom, at.bo, at.cy, at.hana][Int(who)]
}

fn send(at: Station, step: Step) {
  (id, seen) = (at.id, outlook(at.ann, at.id))
  match step {
    :reply(who, a, b) => exclude(client(at, who), id, [birds[a], birds[b]])
    :withdraw(who, i) => take_back(client(at, who), id, i)
    :identify(who) => client(at, who).send(Server.closing.identify(seen))
    :give_up(who) => client(at, who).send(Server.closing.give_up(seen, "Stuck."))
    :reopen(who) => client(at, who).send(Server.closing.reopen(seen, "Again."))
    :add_fourth(who) => client(at, who).send(Server.amending.add_candidate(id, birds[3]))
    :restart => {
      kill()
      start([])
    }
  }
}

fn expect_same(at: Station, model: Model) {
  shown = seen_by(at.tom, at.id)
  expect shown.remaining == birds_at(model.left())
  expect shown.ruled_out
    == positions(model.listed)
      .filter(i => not model.left().has(i))
      .map(i => RuledOut { candidate: birds[i], excluded_by: model.standing_against(i) })
  expect shown.blockers == model.named()
  expect shown.status == match model.answer {
    some(i) => :identified(birds[i])
    none => if model.is_open { :open } else { :unresolved }
  }

  expect shown.replies.size == model.said.size
  for i, reply in shown.replies {
    said = model.said[i]
    expect reply.author == said.author.name
    expect reply.excludes == birds_at(positions(model.listed).filter(it => said.against.has(it)))
    expect reply.effect.restores == birds_at(model.restored_by(i))
    expect reply.withdrawal.map(it => (copy it.by, it.is_by_author))
      == said.withdrawn_by.map(who => (Text(who.name), who == said.author))
  }
}

test "the server agrees with a plain model of the brief" (steps: Steps) with scenarios {
  set_time_limit(5m)
  play(() => {
    at = open_station()
    var model = Model {}

    // Starting with one candidate left puts both closing and a contradiction a step away.
    for step in [Step.reply(:bo, 1, 2)] + steps {
      if step is :withdraw(_, i) and i >= model.said.size { continue }
      if model.allows(step) {
        send(at, step)
        model.apply(step)
      } else {
        expect send(at, step) fails e and e.kind is :forbidden | :invalid
      }

      expect_same(at, model)
    }
  })
}
