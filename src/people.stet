// What a coordinator does to other people's accounts. Coordinators can demote or disable each
// other, but nobody can change their own account, so one is always left.
//
// Nothing here sets a password or an address, since whoever can do that can sign in as anyone, and
// read what's private to them. People choose their own passwords, by a link that's mailed to them.
import time { Date }
import server/backend { After, Now, Staff, Tx }
import server/members
import server/password_reset
import ../share/qualifications { Qualifications }
import ./access
import ./account { UserName }
import ./account_mail
import ./calendar
import ./names
import ./places
import ./roles { Role }
import ./state { database, State, Volunteer }

// If the role went to whoever joined first, a stranger could take over a new server. If no
// coordinator can sign in, a new ADMIN_EMAIL adds another, who can then disable the old ones.
pub fn add_first_coordinator() {
  members.add_admin_from_env_with(
    "ADMIN_EMAIL",
    "ADMIN_PASSWORD",
    database,
    Role.coordinator.rank(),
    (draft, first) => {
      draft.state.volunteers.insert(first.id, Volunteer { name: "Coordinator" })
    },
  )
}

pub type Status = active | invited | closed | sample

pub data Person {
  key id: Text,
  name: Text,
  email: Text,
  role: Role,
  status: Status,
  sender_id: Text?,  // of an invitation that they've yet to accept, if that's known
  qualifications: Qualifications,
  coming_shifts: Int,
  may_change: Bool,  // whether they have an account that this coordinator may change
}

export query list(staff: Staff, now: Now) -> List<Person> {
  db = database.state()
  crews = db.coming_days(now).map(day => db.shift(day).crew)
  db.volunteers.all().keys().map(id => {
    account = database.members().get(id)
    Person {
      id,
      name: access.name_of(db, id),
      email: account?.name else "",
      role: roles.with_rank(account?.role else 0),
      status: status_of(account),
      sender_id: db.senders.get(id),
      qualifications: db.qualifications_of(id),
      coming_shifts: crews.count(crew => crew.places.has(id)),
      may_change: account is not none and id != staff.id,
    }
  })
}

fn status_of(account: members.Member?) -> Status {
  member = account else return :sample
  if member.disabled { :closed } else if member.invited { :invited } else { :active }
}

// Adds a member, and mails them a link. Until they've used it, inviting them again sends a new one.
// Checking the mail settings needs a port, which a transaction can't use. So this returns `After`,
// and Invitation's `save` is the transaction.
export mutation invite(_: Staff, name: UserName, email: Text, role: Role) -> After<Invitation, ()> {
  account_mail.check_can_send()
  After(Invitation { name, email, role })
}

data Invitation { name: UserName, email: Text, role: Role }

Invitation is backend.Change {
  fn save(self, staff: Staff, edit db: State, edit tx: Tx) {
    member = password_reset.invite(edit tx, @email, members.as_staff(staff), database)
    names.check(db, tx.members, member.id, @name)
    members.set_role(edit tx, member.id, @role.rank(), members.as_staff(staff), database)
    db.volunteers.put(member.id, Volunteer {
      name: @name,
      qualifications: db.qualifications_of(member.id),
    })

    db.senders.put(member.id, tx.user_id)
  }
}

// Removes someone who hasn't accepted, which ends their link and frees their address.
export mutation withdraw(staff: Staff, edit db: State, edit tx: Tx, id: Text) {
  claim if succeeds {
    every day: Date {
      if day >= calendar.next_shift(tx.now) { places.has_left(old db, db, id, day) }
    }
  }

  // The rule about qualifications needs this, here and wherever else a record is removed.
  claim if succeeds {
    every day: Date {
      day < calendar.next_shift(tx.now) or db.stays_qualified(old db, day)
    }
  }

  // And the rule that the coordinator can only take others off needs this.
  claim if succeeds {
    every day: Date {
      db.leaves_others_alone((old db).shift(day).crew, day, tx.user_id, true)
    }
  }

  members.withdraw_invitation(edit tx, id, members.as_staff(staff), database)
  places.remove_volunteer(edit db, id, tx.now)
  db.senders.remove(id)
}

// Otherwise a coordinator could come back by inviting another address of their own. This doesn't
// check what the page showed, or they could put off their removal by sending more.
fn end_invitations_from(staff: Staff, edit db: State, edit tx: Tx, sender_id: Str) {
  claim if succeeds { are_uninvited(old db, db, (old db).invitees_of(sender_id)) }
  claim identical(db.shifts, old db.shifts)
  claim if succeeds {
    every day: Date {
      day < calendar.next_shift(old tx.now)
        or every id in (old db).invitees_of(sender_id) { db.place_of(id, day) is none }
    }
  }

  invitees = db.invitees_of(sender_id)
  if db.coming_days(tx.now).any(day => invitees.any(id => db.shift(day).crew.places.has(id))) {
    panic("an invitee can't sign in, and nobody else can sign them up")
  }

  for at, id in invitees {
    invariant are_uninvited(old db, db, invitees[..at])

    members.withdraw_invitation(edit tx, id, members.as_staff(staff), database)
    db.volunteers.remove(id)
    db.senders.remove(id)
  }
}

// These people are no longer listed, and everyone else's record and invitation is as it was.
spec fn are_uninvited(before: State, after: State, ids: [Text]) -> Bool {
  every id: Text {
    if ids.has(id) {
      after.volunteers.row(id) is none and after.senders.row(id) is none
    } else {
      identical(after.volunteers.row(id), before.volunteers.row(id))
        and after.senders.row(id) == before.senders.row(id)
    }
  }
}

export mutation set_role(staff: Staff, edit db: State, edit tx: Tx, id: Text, role: Role) {
  claim if succeeds and role is :volunteer { are_uninvited(old db, db, (old db).invitees_of(id)) }

  claim if succeeds {
    every day: Date {
      day < calendar.next_shift(tx.now) or db.stays_qualified(old db, day)
    }
  }

  members.set_role(edit tx, id, role.rank(), members.as_staff(staff), database)
  if role is not :coordinator { end_invitations_from(staff, edit db, edit tx, id) }
}

// For someone who has left. They're signed out and can't sign in, their coming places are freed,
// and their invitations end.
export mutation set_disabled(
  staff: Staff,
  edit db: State,
  edit tx: Tx,
  id: Text,
  is_disabled: Bool,
) {
  claim if succeeds and is_disabled { are_uninvited(old db, db, (old db).invitees_of(id)) }

  claim if succeeds and is_disabled {
    every day: Date {
      if day >= calendar.next_shift(tx.now) { places.has_left(old db, db, id, day) }
    }
  }

  claim if succeeds {
    every day: Date {
      day < calendar.next_shift(tx.now) or db.stays_qualified(old db, day)
    }
  }

  if is_disabled {
    members.disable(edit tx, id, members.as_staff(staff), database)
    places.withdraw_from_coming_shifts(edit db, id, tx.now)
    end_invitations_from(staff, edit db, edit tx, id)
  } else {
    members.enable(edit tx, id, members.as_staff(staff), database)
  }
}
