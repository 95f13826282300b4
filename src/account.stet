// Joining, signing in, and a user's own account.
import calls { Edit }
import unicode
import server/backend { Password, Session, User }
import ../share/joining { anyone_may_join }
import ../share/names
import ./access
import ./account_mail
import ./roles { Role }
import ./rows
import ./state { database, State }

pub type UserName = rows.UserName

// A name is saved as it was typed, so this is the only way to get one to show to others.
pub fn name_of(db: State, user_id: Str) -> Text { names.plain(db.names.get(user_id) else "") }

// How someone is shown to others.
pub data Contributor { key id: Text, name: Text }

pub fn contributor(db: State, id: Str) -> Contributor { Contributor { id, name: name_of(db, id) } }

pub fn by_name(db: State, ids: [Text]) -> List<Contributor> {
  ids.map(id => contributor(db, id)).sorted_by(person => unicode.name_key(person.name))
}

fn own_name(db: State, user: User) -> UserName {
  db.names.get(user.id) else panic("every account has a name")
}

export query my_name(user: User, db: State) -> UserName { own_name(db, user) }

// The first admin begins as "Admin", and an invited person with a name that someone else chose.
export mutation rename(user: User, edit db: State, change: Edit<UserName>) -> UserName {
  name = change.over(own_name(db, user))
  db.names.put(user.id, name)
  name
}

export query is_moderator(user: User) -> Bool { access.is_moderator(user) }
export query is_admin(user: User) -> Bool { user.role >= Role.admin.rank() }

// The page calls this twice: the first call mails a code, and the second brings it. Without that, a
// stranger could take someone's address, and be given a role by an admin who goes by it. The
// function that's passed last runs in the transaction that adds the user. It can refuse them or
// save rows.
export mutation join(
  edit session: Session,
  name: UserName,
  email: Text,
  password: Password,
  code: Text?,
) by anyone {
  safe to repeat

  if not anyone_may_join { fail calls.forbidden("You need an invitation to join.") }
  account_mail.check_can_send()
  backend.sign_up_with_code(edit session, email, password, code, database, (draft, user) => {
    draft.state.names.insert(user.id, name)
  })
}

export mutation sign_in(edit session: Session, email: Text, password: Password) by anyone {
  safe to repeat

  backend.sign_in(edit session, email, password, database)
}

export mutation change_password(
  edit session: Session,
  user: User,
  old_password: Password,
  new_password: Password,
) {
  backend.change_password(edit session, user, old_password, new_password, database, (_, _) => {})
}
