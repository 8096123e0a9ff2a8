// A volunteer's own phone number. access.stet says who else may see it.
import calls { Edit }
import server/backend { Tx, User }
import server/private_rows { Private }
import ./access
import ./state { State }

pub type Phone = state.Phone

export query mine(user: User, db: State) -> Phone { access.own_phone(db, user) }

// A blank number removes it.
export mutation change(user: User, edit db: State, phone: Edit<Phone>) -> Phone {
  claim identical(db, State { ..old db, phones: db.phones })

  // Whatever is typed, nobody is left with a new number that's too short to ring.
  claim if access.own_phone(db, user) != access.own_phone(old db, user) {
    saved = access.own_phone(db, user)
    saved == "" or saved.bytes.count(byte => byte is '0'..='9') >= 6
  }

  number = phone.over(access.own_phone(db, user))
  if number.is_blank() {
    db.phones.remove(user.id)
    return ""
  }

  db.phones.put(user.id, Private(user.id, number))
  number
}
