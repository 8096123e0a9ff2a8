// Signing in, and a user's own account.
import calls { Edit }
import server/backend { Password, Session, Tx, User }
import ../share/qualifications { Qualifications }
import ./access
import ./names
import ./state { database, State, Volunteer }

pub type UserName = state.UserName

pub data Me { name: UserName, is_coordinator: Bool, qualifications: Qualifications }

export query me(user: User, db: State) -> Me {
  Me {
    name: access.own_record(db, user).name,
    is_coordinator: access.is_coordinator(user.role),
    qualifications: db.qualifications_of(user.id),
  }
}

export mutation rename(user: User, edit db: State, edit tx: Tx, name: Edit<UserName>) -> UserName {
  saved = access.own_record(db, user)
  new_name = name.over(saved.name)
  names.check(db, tx.members, user.id, new_name)
  db.volunteers.put(user.id, Volunteer { ..saved, name: new_name })
  new_name
}

// The roster says where named people will be standing, so it isn't for strangers, and the only way
// in is `people.invite`. No screen calls this. It's here to tell a direct caller why they can't
// join.
export mutation join(
  edit _session: Session,
  name: UserName,
  email: Text,
  password: Password,
  code: Text?,
) by anyone {
  safe to repeat

  _ = (name, email, password, code)
  fail calls.forbidden("You need an invitation to join.")
}

export mutation sign_in(edit session: Session, email: Text, password: Password) by anyone {
  safe to repeat

  backend.sign_in(edit session, email, password, database)
}

export mutation change_password(
  edit session: Session,
  user: User,
  old_password: Password,
  new_password: Password,
) {
  backend.change_password(edit session, user, old_password, new_password, database, (_, _) => {})
}
