// The table in which the coordinator grants qualifications and looks after accounts.
import fields
import icons { Icon }
import extra/data_table { DataTable }
import widgets/dialog
import widgets/menus
import widgets/toasts
import ../../share/qualifications { Qualification }
import ../../src/people { Person, Status }
import ../../src/qualifying
import ../../src/roles { Role }

data Row { person: Person, standing: Text }

Row is fields.Fields

table standing(status: Status, role: Role) -> Str {
  :sample  | _            => "Sample"
  :invited | :coordinator => "Invited as coordinator"
  :invited | :volunteer   => "Invited as volunteer"
  :closed  | _            => "Closed"
  :active  | :coordinator => "Coordinator"
  :active  | :volunteer   => "Volunteer"
}

pub view PeopleTable(everyone: List<Person>) {
  live rows = everyone.map(person => Row { person, standing: standing(person.status, person.role) })
  live columns = [
    data_table.column("person.name", "Name", also_shows: ["person.email"]),
    data_table.column("standing", "Account", filter: true),
    data_table.column("qualifications", "Qualifications", has_data: false),
    data_table.column("person.coming_shifts", "Coming shifts"),
    data_table.actions_column("Actions"),
  ]
  live table = data_table.table(@rows, row => row.person.id, @columns, default_sort: "person.name")

  <DataTable table={@table} label="People">
    view cell(row, field) {
      match field {
        "person.name" => <div>
          <strong>{row.person.name}</strong> <small class="muted">{row.person.email}</small>
        </div>
        "qualifications" => <div class="row toggles">
          for it in Qualification.all key it {
            <QualificationToggle person={row.person} qualification={it}/>
          }
        </div>
        "actions" => if row.person.may_change {
          <AccountMenu person={row.person} everyone={everyone}/>
        }
        else => "{@table.cell_text(row, field)}"
      }
    }
  </DataTable>
}

table cost_of_losing(qualification: Qualification) -> Str {
  :keeper => "They'll be a trainee again, and come off every coming shift that they keep or lead."
  :mentor => "Their trainees on coming shifts will move to the waiting list."
  :lead   => "They'll come off every coming shift that they lead."
}

view QualificationToggle(person: Person, qualification: Qualification) {
  live is_held = person.qualifications.has(qualification)

  <button
    class="small toggle"
    aria-label="{qualification.label}: {person.name}"
    aria-pressed={@is_held}
    on.click={
      is_granting = not @is_held
      question = "Remove {person.name}'s {qualification.name} qualification?"
      detail = cost_of_losing(qualification)
      if is_granting
          or await dialog.confirm(question, detail, accept: "Remove it", is_destructive: true) {
        await Server.qualifying.set(person.id, qualification, is_granting)
      }
    }
  >
    <Icon name={if @is_held { icons.check } else { icons.plus }}/>
    {qualification.label}
  </button>
}

// With their addresses, which People won't have once their invitations have ended.
fn invitees_of(sender: Person, everyone: [Person]) -> List<Text> {
  everyone.filter(it => it.sender_id == sender.id).map(it => "{it.name} ({it.email})")
}

fn invitations_warning(invitees: [Text]) -> Text {
  match invitees.size {
    0 => ""
    1 => " Their invitation to {invitees[0]} will end. You can send it again yourself."
    else =>
      " Their invitations to {invitees.join(", ")} will end. You can send them again yourself."
  }
}

table Removal | effect: Str                           | accept: Str {
  demotion    | "They'll no longer be a coordinator." | "Demote them"
  closure     | "They'll be signed out, and come off every coming shift." | "Close it"
}

view AccountMenu(person: Person, everyone: List<Person>) {
  action remove(removal: Removal, question: Text) {
    skip if running

    named = invitees_of(person, everyone)
    detail = "{removal.effect}{invitations_warning(named)}"
    if not await dialog.confirm(question, detail, accept: removal.accept, is_destructive: true) {
      return
    }

    ending = invitees_of(person, await Server.people.list())
    match removal {
      :demotion => await Server.people.set_role(person.id, :volunteer)
      :closure => await Server.people.set_disabled(person.id, true)
    }

    if ending != named {
      ended = if ending.is_empty() { "none" } else { ending.join(", ") }
      toasts.show(
        "Their invitations changed while you were deciding. Ended: {ended}.",
        kind: :warning,
        duration: 0s,
      )
    }
  }

  <menus.Menu class="ghost icon small" aria-label="Account of {person.name}">
    view label() { <Icon name={icons.ellipsis}/> }
    match person.role {
      :volunteer => <menus.MenuItem
        on.click={await Server.people.set_role(person.id, :coordinator)}
      >
        "Make a coordinator"
      </menus.MenuItem>
      :coordinator => <menus.MenuItem
        on.click={remove(:demotion, "Make {person.name} a volunteer?")}
      >
        "Make a volunteer"
      </menus.MenuItem>
    }
    match person.status {
      :invited => <menus.MenuItem on.click={await Server.people.withdraw(person.id)}>
        "Withdraw invitation"
      </menus.MenuItem>
      :closed => <menus.MenuItem on.click={await Server.people.set_disabled(person.id, false)}>
        "Reopen account"
      </menus.MenuItem>
      else => <menus.MenuItem on.click={remove(:closure, "Close {person.name}'s account?")}>
        "Close account"
      </menus.MenuItem>
    }
  </menus.Menu>
}
