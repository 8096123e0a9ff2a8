// Which names people may be given. This isn't a `where` on UserName, since the names that are
// already saved have to load whatever they are.
import calls
import unicode
import server/members { Members }
import ./state { State }

pub fn check(db: State, accounts: Members, id: Str, name: Str) {
  if refusal(db, accounts, id, name) is some(reason) { fail calls.invalid(reason, field: "name") }
}

// Says why this person can't have this name, or gives none if they can. They may always keep
// theirs.
pub fn refusal(db: State, accounts: Members, id: Str, name: Str) -> Str? {
  if db.volunteers.get(id)?.name == name { return none }
  if name.chars.any(it => it.is_unsafe_to_print()) {
    return "A name can't have a line break, a control character or a direction mark."
  }

  key = key_of(name)
  if key.is_empty() { return "Enter a name that can be seen." }
  for row in db.volunteers.all() {
    // A sample has no account.
    if row.key() != id
        and key_of(row.value().name) == key
        and accounts.get(row.key())?.disabled == false {
      return "Someone else already has that name. Try adding an initial."
    }
  }

  none
}

// Two names are the same if this is. A character that draws nothing counts as a space.
fn key_of(name: Str) -> Text {
  var key = ""
  for it in name.chars {
    if not it.is_space() and not unicode.is_default_ignorable(it) {
      key.push_char(it.lower_ascii())
    }
  }

  key
}

expect key_of(" Siân\u{200b} Â O'NEILL") == "siânÂo'neill"
