// The list of threads.
import server/backend { User }
import ./account
import ./state { State }

pub data Summary { key id: Text, title: Text, asker: Text }

export query list(_user: User, db: State) -> List<Summary> {
  db.threads.all().reversed().map(row => Summary {
    id: row.key(),
    title: row.value().bird.title,
    asker: account.name_of(db, row.value().asker_id),
  })
}
