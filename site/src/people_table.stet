// The table in which the coordinator grants qualifications and looks after accounts.
import fields
import icons { Icon }
import extra/data_table { DataTable }
import widgets/dialog
import widgets/menus
import ../../share/qualifications { Qualification }
import ../../src/people { Person, Status }
import ../../src/qualifying
import ../../src/roles { Role }

data Row { person: Person, standing: Text }

Row is fields.Fields

table standing(status: Status, role: Role) -> Str {
  :sample  | _            => "Sample"
  :invited | _            => "Invited"
  :closed  | _            => "Closed"
  :active  | :coordinator => "Coordinator"
  :active  | :volunteer   => "Volunteer"
}

pub view PeopleTable(everyone: List<Person>) {
  live rows = everyone.map(person => Row { person, standing: standing(person.status, person.role) })
  live columns = [
    data_table.column("person.name", "Name", also_shows: ["person.email"]),
    data_table.column("standing", "Account", filter: true),
    data_table.column("qualifications", "Qualifications", has_data: false),
    data_table.column("person.coming_shifts", "Coming shifts"),
    data_table.actions_column("Actions"),
  ]
  live table = data_table.table(@rows, row => row.person.id, @columns, default_sort: "person.name")

  <DataTable table={@table} label="People">
    view cell(row, field) {
      match field {
        "person.name" => <div>
          <strong>{row.person.name}</strong> <small class="muted">{row.person.email}</small>
        </div>
        "qualifications" => <div class="row toggles">
          for it in Qualification.all key it {
            <QualificationToggle person={row.person} qualification={it}/>
          }
        </div>
        "actions" => if row.person.may_change { <AccountMenu person={row.person}/> }
        else => "{@table.cell_text(row, field)}"
      }
    }
  </DataTable>
}

table cost_of_losing(qualification: Qualification) -> Str {
  :keeper => "They'll be a trainee again, and come off every coming shift that they keep or lead."
  :mentor => "Their trainees on coming shifts will move to the waiting list."
  :lead   => "They'll come off every coming shift that they lead."
}

view QualificationToggle(person: Person, qualification: Qualification) {
  live is_held = person.qualifications.has(qualification)

  <button
    class="small toggle"
    aria-label="{qualification.label}: {person.name}"
    aria-pressed={@is_held}
    on.click={
      is_granting = not @is_held
      question = "Remove {person.name}'s {qualification.name} qualification?"
      detail = cost_of_losing(qualification)
      if is_granting
          or await dialog.confirm(question, detail, accept: "Remove it", is_destructive: true) {
        await Server.qualifying.set(person.id, qualification, is_granting)
      }
    }
  >
    <Icon name={if @is_held { icons.check } else { icons.plus }}/>
    {qualification.label}
  </button>
}

view AccountMenu(person: Person) {
  action close_account() {
    skip if running

    detail = "They'll be signed out, and come off every coming shift."
    if await dialog.confirm(
      "Close {person.name}'s account?",
      detail,
      accept: "Close it",
      is_destructive: true,
    ) {
      await Server.people.set_disabled(person.id, true)
    }
  }

  <menus.Menu class="ghost icon small" aria-label="Account of {person.name}">
    view label() { <Icon name={icons.ellipsis}/> }
    for role in Role.all.filter(it => it != person.role) key role {
      <menus.MenuItem on.click={await Server.people.set_role(person.id, role)}>
        "Make a {role.name}"
      </menus.MenuItem>
    }
    match person.status {
      :invited => <menus.MenuItem on.click={await Server.people.withdraw(person.id)}>
        "Withdraw invitation"
      </menus.MenuItem>
      :closed => <menus.MenuItem on.click={await Server.people.set_disabled(person.id, false)}>
        "Reopen account"
      </menus.MenuItem>
      else => <menus.MenuItem on.click={close_account()}>"Close account"</menus.MenuItem>
    }
  </menus.Menu>
}
