// The secretary's list of accounts and guests. For anyone else the query is refused, and they get
// the error page.
import avatar { Avatar }
import icons { Icon }
import extra/data_table
import widgets/dialog
import widgets/menus
import widgets/toasts
import ../../src/guests
import ../../src/people { Person }
import ../../src/roles { Role }
import ./guest_list { GuestList }
import ./layout { Field, Shell }

const given_roles: List<Role> = [:member, :judge, :secretary]

table role_label(role: Role) -> Str {
  :waiting   => "Waiting"
  :judge     => "Judge"
  :member    => "Member"
  :secretary => "Secretary"
}

view PeopleScreen() at "/people" in Shell {
  live everyone = await Server.people.list()
  live guest_judges = await Server.guests.list()
  live waiting = @everyone.filter(is_waiting)
  var is_inviting = false

  <title>"People"</title>
  <header>
    <hgroup><h1>"People"</h1><p>"The club's members and its visiting judges."</p></hgroup>
    <button class="primary" on.click={@is_inviting = true}>
      <Icon name={icons.user_plus}/>
      "Invite someone"
    </button>
  </header>
  if not @waiting.is_empty() {
    <section class="card">
      <h2>"Waiting to be let in"</h2>
      <ul class="list">
        for person in @waiting { <Newcomer person={person}/> }
      </ul>
    </section>
  }
  <PeopleTable people={@everyone.filter(person => not is_waiting(person))}/>
  <GuestList all={@guest_judges}/>
  if @is_inviting { <InviteDialog on.close={@is_inviting = false}/> }
}

fn is_waiting(person: Person) -> Bool { person.role is :waiting and not person.is_disabled }

// Each button asks first, since the next row moves up under a second tap.
view Newcomer(person: Person) {
  fn let_in(role: Role) {
    question = "Let {person.name} in as a {role.name}?"
    if await dialog.confirm(question, detail: person.email, accept: "Let them in") {
      await Server.people.set_role(person.id, role)
    }
  }

  fn turn_away() {
    question = "Turn {person.name} away?"
    if await dialog.confirm(
      question,
      detail: person.email,
      accept: "Turn them away",
      is_destructive: true,
    ) {
      await Server.people.set_disabled(person.id, true)
    }
  }

  <li tabindex="-1">
    <Avatar name={person.name}/>
    <div>{person.name} <small>{person.email}</small></div>
    for role in [Role.member, Role.judge] key role {
      <button aria-label="Let {person.email} in as a {role.name}" on.click={await let_in(role)}>
        "Let in as a {role.name}"
      </button>
    }
    <button class="ghost" aria-label="Turn {person.email} away" on.click={await turn_away()}>
      "Turn away"
    </button>
  </li>
}

view PeopleTable(people: List<Person>) {
  live columns = [
    data_table.column("name", "Name"),
    data_table.column("email", "Email"),
    data_table.column("role", "Role"),
    data_table.actions_column("Changes"),
  ]
  live table =
    data_table.table(people, person => person.id, @columns, default_sort: "name", is_paged: false)

  <data_table.Search table={@table}/>
  <data_table.Table table={@table} label="People">
    view cell(person, field) {
      match field {
        "role" => <RoleBadges person={person}/>
        "actions" => if person.may_change { <PersonMenu person={person}/> }
        else => "{@table.cell_text(person, field)}"
      }
    }
  </data_table.Table>
}

view RoleBadges(person: Person) {
  <span class="row">
    {role_label(person.role)}
    if person.is_invited { <span class="badge">"Invited"</span> }
    if person.is_disabled { <span class="badge danger">"Disabled"</span> }
  </span>
}

view PersonMenu(person: Person) {
  <menus.Menu class="ghost icon small" aria-label="Change {person.email}">
    view label() { <Icon name={icons.ellipsis}/> }
    for role in given_roles.filter(it => it != person.role) key role {
      <menus.MenuItem on.click={Server.people.set_role(person.id, role)}>
        "Make a {role.name}"
      </menus.MenuItem>
    }
    <menus.MenuItem on.click={Server.people.set_disabled(person.id, not person.is_disabled)}>
      if person.is_disabled { "Enable" } else { "Disable" }
    </menus.MenuItem>
    if person.is_invited {
      <menus.MenuItem on.click={Server.people.withdraw(person.id)}>
        "Withdraw the invitation"
      </menus.MenuItem>
    }
  </menus.Menu>
}

view InviteDialog(on.close) {
  <dialog.Dialog aria-label="Invite someone" on.close={on.close()}>
    <form
      on.submit={
        await Server.people.invite(form)
        toasts.show("The invitation is on its way.", kind: :success)
        await on.close()
      }
    >
      <h2>"Invite someone"</h2>
      <Field label="Their name" name="name" required autocomplete="off"/>
      <Field label="Their email" name="email" type="email" required autocomplete="off"/>
      <label>
        "Their role"
        <select name="role">
          for role in given_roles key role { <option value={role}>{role_label(role)}</option> }
        </select>
      </label>
      <p class="muted">
        "They'll be mailed a link to choose a password. A secretary can demote or disable any other, including you."
      </p>
      <footer>
        <button type="button" on.click={on.close()}>"Cancel"</button>
        <button class="primary">"Invite"</button>
      </footer>
    </form>
  </dialog.Dialog>
}
