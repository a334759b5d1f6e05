// The stored data, and the rules that every change has to follow.
import server/saved_state { Tx }
import server/store

// People are numbered in the order that they were added. Each message records everyone who received
// it, and a number takes far less room there than an account's id.
pub type PersonId = distinct Int

pub data Person { id: PersonId, name: Text }

pub data PersonIndexes { id: store.Index<Int>, name: store.Index<Text> }

pub PersonIndexes is store.Indexes<Text, Person> {
  fn add_keys(edit self, _account: Text, person: Person) {
    @id.add_unique(Int(person.id))
    @name.add_unique(person.name.lower_ascii())
  }
}

pub type State {
  // By account id.
  pub people: store.Table<Text, Person, store.InMemory, PersonIndexes> = store.Table(),
}

pub State is store.Tables

pub const database = saved_state.Database<State>.new()

pub State is saved_state.Stored {
  keeps_members = true

  // This runs after every change, whichever route or job made it. If a rule is broken, nothing is
  // saved.
  fn rules(before: State, after: State, edit tx: Tx) {
    // A new table won't compile until it's listed here.
    State { people } = after

    // `add_person` numbers people by counting them.
    people_stay = people.all_old_rows(before.people, _ => false)
    tx.guard_rule("a person is never edited or removed", people_stay)
  }
}

pub fn State.add_person(edit self, account: Str, name: Str) {
  @people.insert(account, Person { id: PersonId(@people.size()), name })
}
