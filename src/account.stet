// Joining, signing in, and a user's own account.
import calls { Edit }
import server/backend { Password, Session, Tx, User }
import ../share/joining { anyone_may_join }
import ../share/qualifications { Qualifications }
import ./access
import ./account_mail
import ./names
import ./state { database, State, Volunteer }

pub type UserName = state.UserName

pub data Me { name: UserName, is_coordinator: Bool, qualifications: Qualifications }

export query me(user: User, db: State) -> Me {
  Me {
    name: access.own_record(db, user).name,
    is_coordinator: access.is_coordinator(user.role),
    qualifications: db.qualifications_of(user.id),
  }
}

export mutation rename(user: User, edit db: State, edit tx: Tx, name: Edit<UserName>) -> UserName {
  saved = access.own_record(db, user)
  new_name = name.over(saved.name)
  names.check(db, tx.members, user.id, new_name)
  db.volunteers.put(user.id, Volunteer { ..saved, name: new_name })
  new_name
}

// The page calls this twice: the first call mails a code, and the second brings it. Without that, a
// stranger could take someone's address, and be given their records by staff who go by it. The
// function that's passed last runs in the transaction that adds the user. It can refuse them or
// save rows.
export mutation join(
  edit session: Session,
  name: UserName,
  email: Text,
  password: Password,
  code: Text?,
) by anyone {
  safe to repeat

  if not anyone_may_join { fail calls.forbidden("You need an invitation to join.") }
  account_mail.check_can_send()
  backend.sign_up_with_code(edit session, email, password, code, database, (draft, user) => {
    draft.state.volunteers.insert(user.id, Volunteer { name })
  })
}

export mutation sign_in(edit session: Session, email: Text, password: Password) by anyone {
  safe to repeat

  backend.sign_in(edit session, email, password, database)
}

export mutation change_password(
  edit session: Session,
  user: User,
  old_password: Password,
  new_password: Password,
) {
  backend.change_password(edit session, user, old_password, new_password, database, (_, _) => {})
}
