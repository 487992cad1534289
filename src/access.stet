// Who may see and do what. Queries and mutations get their rows from these functions, and don't
// test the user themselves.
import calls
import server/backend { User }
import server/private_rows { Private }
import ./roles { Role }
import ./state { Entry, State }

// A recipe with everything that the desk knows about it.
pub data Folder { id: Text, author_id: Text, entry: Entry }

pub fn check_is_author(user: User) {
  if user.role < Role.author.rank() { fail calls.forbidden("Only authors can write recipes.") }
}

fn check_at_desk(user: User) {
  if user.role < Role.tester.rank() {
    fail calls.forbidden("The testing desk is for testers and authors.")
  }
}

// Testers and authors see each other's work, and readers see none of it.
pub fn open_at_desk<T: Copy + Owned>(user: User, stored: Private<T>) -> T {
  claim succeeds == (user.role >= Role.tester.rank())

  check_at_desk(user)
  stored.read(private_rows.read_as(stored.owner)) else panic("that reader is its owner's")
}

pub fn folder(db: State, user: User, id: Str) -> Folder {
  check_at_desk(user)
  stored = db.recipes.get(id) else fail calls.not_found("There's no such recipe.")
  Folder { id, author_id: stored.owner, entry: open_at_desk(user, stored) }
}

pub fn folders(db: State, user: User) -> List<Folder> {
  check_at_desk(user)
  db.recipes.all().keys().map(id => folder(db, user, id))
}
