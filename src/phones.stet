// A volunteer's own phone number. access.stet says who else may see it.
import calls { Edit }
import json
import server/backend { User }
import server/private_rows { Private }
import ./access
import ./state { State }

pub type Phone = state.Phone

// This isn't part of the type, since a shorter number that's already saved has to be read.
const min_digits = 6

// A short number is refused in the words of Phone's `where`. Its message can't be a constant, so
// the build reads it back from a number that doesn't fit.
const refusal: Text = message_of_phone_type()

fn message_of_phone_type() -> Text {
  _ = json.decode<Phone>(`"no number"`) catch misfit { return "{misfit.reason}" }
  panic("a Phone has no letters")
}

export query mine(user: User, db: State) -> Phone { access.own_phone(db, user) }

// A blank number removes it.
export mutation change(user: User, edit db: State, phone: Edit<Phone>) -> Phone {
  claim identical(db, State { ..old db, phones: db.phones })
  claim if succeeds { access.own_phone(db, user) == result }

  // Whatever is typed, nobody is left with a new number that's too short to ring.
  claim if access.own_phone(db, user) != access.own_phone(old db, user) {
    saved = access.own_phone(db, user)
    saved == "" or saved.bytes.count(byte => byte is '0'..='9') >= 6
  }

  earlier = access.own_phone(db, user)
  number = phone.over(earlier)
  if number.is_blank() {
    db.phones.remove(user.id)
    return ""
  }

  if number != earlier and number.bytes.count(byte => byte is '0'..='9') < min_digits {
    fail calls.invalid(refusal, field: "phone")
  }

  db.phones.put(user.id, Private(user.id, number))
  number
}
