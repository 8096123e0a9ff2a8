import test_tabs { css }
import server/scenarios { anonymous, kill, start }
import ./account
import ./fixtures { keeping }
import ./main { play }
import ./people
import ./qualifying
import ./reset
import ./sample
import ./team { id_of, invite, load_sample, rename, signed_in, volunteer, Actor }

with scenarios

fn cat_lee() -> Actor {
  cat = volunteer("cat", [])
  rename(cat, "Cat Lee")
  cat
}

test "nobody is given the name of an open account, however it's spaced or capitalised" {
  name = each("Cat Lee", " cat  LEE ", "CatLee", "Cat\u{a0}Lee", "Cat\u{200b}Lee")
  play(() => {
    (cat, ann) = (cat_lee(), volunteer("ann", []))
    expect rename(ann, name) fails e and e.message.contains("adding an initial")
    expect invite(signed_in("admin"), name, mailbox: "new") fails e
      and e.message.contains("adding an initial")
    expect signed_in("admin").send(Server.people.list()).size == 3
    rename(cat, "CAT LEE")
  })
}

test "a name has to be visible, and on one line" {
  name = each("\u{200e}", "Ann\nLee", "Ann\tLee", "Ann\u{202e}Lee", "\u{ad}", "\u{3164}")
  play(() => {
    expect rename(volunteer("ann", []), name) fails e and e.kind is :invalid
    expect invite(signed_in("admin"), name, mailbox: "new") fails e and e.kind is :invalid
  })
}

test "initials, accents and other alphabets are welcome" {
  play(() => {
    (_, ann) = (cat_lee(), volunteer("ann", []))

    // The fourth has a Persian half-space, and the last begins with a Cyrillic letter.
    for name in [
      "Cat B. Lee",
      "Siân O'Neill",
      "李明",
      "علی\u{200c}رضا",
      "Cât Lee",
      "\u{421}at Lee",
    ] {
      rename(ann, name)
      expect ann.client.send(Server.account.me()).name == name
    }
  })
}

test "both forms say why a name is refused, and an invitation can be sent again" with test_tabs {
  play(() => {
    invite(signed_in("admin"), "Sam")
    invite(signed_in("admin"), "Sam")
    refusal = "Someone else already has that name. Try adding an initial."
    tab = signed_in("admin").open_tab("/account")
    tab.type("Name", "sam")
    tab.click("Save name")
    expect tab.is_visible(refusal) and tab.texts(css("h1")) == ["Coordinator"]

    tab.click("People")
    tab.type("Their name", "SAM")
    tab.type("Their email", "samantha@example.com")
    tab.click("Invite")
    expect tab.is_visible(refusal) and tab.count(css("tbody tr")) == 2
  })
}

test "a closed account reserves no name, and two people who then share one can carry on" {
  play(() => {
    (old_cat, coordinator) = (cat_lee(), signed_in("admin"))
    coordinator.send(Server.people.set_disabled(old_cat.id, true))
    invite(coordinator, "Cat Lee", mailbox: "new")
    coordinator.send(Server.people.set_disabled(old_cat.id, false))
    code = invite(coordinator, "Cat Lee", mailbox: "new")
    anonymous().send(Server.reset.set_password(code, "a-password"))

    for address in ["cat", "new"] {
      cat = Actor { id: id_of(coordinator, address), client: signed_in(address) }
      coordinator.send(Server.qualifying.set(cat.id, :keeper, true))
      cat.sign_up(keeping(1, 2))
      rename(cat, "Cat Lee")
      expect cat.roster().mine?.name == "Cat Lee"
    }
  })
}

test "samples reserve no names, and neither they nor a new coordinator is refused over one" {
  play(() => {
    load_sample()
    invite(signed_in("admin"), "Dev Patel", mailbox: "dev")
    signed_in("admin").send(Server.sample.remove())
    load_sample()
    kill()
    start(["ADMIN_EMAIL=second@example.com"])
    listed = signed_in("second").send(Server.people.list()).map(it => copy it.name)
    expect listed.count(it => it == "Dev Patel") == 2
      and listed.count(it => it == "Coordinator") == 2
  })
}

// Two names are the same exactly when they have the same Stem.
table Stem | first: Str | last: Str {
  cat      | "Cat"      | "Lee"
  cat_b    | "Cat B."   | "Lee"
  dev      | "Dev"      | "Patel"
}

type Spelling = usual | capitals | padded | joined

// The line breaks, other control characters and direction marks that NOTES.md refuses, as ranges.
const forbidden: [(u32, u32); 6] = [
  (0, 0x1f), (0x7f, 0x9f), (0x61c, 0x61c), (0x200e, 0x200f), (0x2028, 0x202e), (0x2066, 0x2069),
]

data Typed { stem: Stem, spelling: Spelling }

fn Typed.text(self) -> Text {
  match @spelling {
    :usual => "{@stem.first} {@stem.last}"
    :capitals => "{@stem.first} {@stem.last}".upper_ascii()
    :padded => " {@stem.first}  {@stem.last}\u{3000}"
    :joined => "{@stem.first}{@stem.last}"
  }
}

test "every line break, control character and direction mark is refused, wherever it comes" {
  play(() => {
    ann = volunteer("ann", [])
    for (low, high) in forbidden {
      for code in low..=high {
        mark = Char.of(code) else panic("it's a character")
        name = ["{mark}Ann", "A{mark}nn", "Ann{mark}"][Int(code) % 3]
        expect rename(ann, name) fails e and e.kind is :invalid
        expect invite(signed_in("admin"), name, mailbox: "new") fails e and e.kind is :invalid
      }
    }
  })
}

// Ann and Bo have accounts, and Cy has only been invited.
type Who = ann | bo | cy
type Step = is_named(Who, Typed) | is_closed(Who) | is_reopened(Who)

test "a new name is refused exactly when another open or invited account has it" (
  steps: [Step; 12],
  has_sample: Bool,
) {
  set_time_limit(5m)
  play(() => {
    coordinator = signed_in("admin")
    invite(coordinator, "cy")
    ids = [volunteer("ann", []).id, volunteer("bo", []).id, id_of(coordinator, "cy")]
    if has_sample { load_sample() }
    var held = Map<Who, Typed>(), closed = Set<Who>()
    for step in steps {
      match step {
        :is_closed(who) | :is_reopened(who) => {
          coordinator.send(Server.people.set_disabled(ids[Int(who)], step is :is_closed(_)))
          if step is :is_closed(_) { closed.add(who) } else { closed.swap_remove(who) }
        }
        :is_named(who, typed) => if not closed.has(who) {
          is_taken = held.get(who) != typed
            and held.any(
              (other, it) => other != who and not closed.has(other) and it.stem == typed.stem
            )
          if is_taken {
            expect give_name(who, ids[Int(who)], typed.text()) fails e
              and e.message.contains("adding an initial")
          } else {
            give_name(who, ids[Int(who)], typed.text())
            held[who] = typed
          }
        }
      }

      everyone = coordinator.send(Server.people.list())
      for who, typed in held {
        expect everyone.any(it => it.id == ids[Int(who)] and it.name == typed.text())
      }
    }
  })
}

fn give_name(who: Who, id: Str, name: Str) {
  if who is :cy {
    invite(signed_in("admin"), name, mailbox: "cy")
  } else {
    rename(Actor { id, client: signed_in(who.name) }, name)
  }
}
