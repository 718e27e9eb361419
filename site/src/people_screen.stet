// The administrator's list of accounts.
import avatar { Avatar }
import icons { Icon }
import widgets/menus { Menu, MenuItem }
import ../../src/employers { Employer }
import ../../src/people { Person, Position }
import ./layout { Shell }
import ./people_forms { InviteDialog, PositionDialog }

view PeopleScreen() at "/people" in Shell {
  live everyone = await Server.people.list()
  live choices = await Server.employers.list()
  var is_inviting = false

  <title>"People"</title>
  <header>
    <hgroup><h1>"People"</h1><p>"Who can sign in, and whom they work for."</p></hgroup>
    <button class="primary" on.click={@is_inviting = true}>
      <Icon name={icons.plus}/>"Invite someone"
    </button>
  </header>
  <ul class="list">
    for person in @everyone { <PersonRow person={person} choices={@choices}/> }
  </ul>
  if @is_inviting {
    <InviteDialog choices={@choices} on.close={@is_inviting = false}/>
  }
}

view PersonRow(person: Person, choices: List<Employer>) {
  var is_moving = false

  <li tabindex="-1">
    <Avatar name={person.name}/>
    <div><strong>{person.name}</strong><small>{person.email}</small></div>
    if person.is_invited { <span class="badge warning">"Invited"</span> }
    if person.is_disabled { <span class="badge danger">"Disabled"</span> }
    <span class="position">{describe(person.position, choices)}</span>
    <Menu class="ghost icon" aria-label="Manage {person.email}" disabled={not person.may_change}>
      view label() { <Icon name={icons.ellipsis}/> }
      <MenuItem on.click={@is_moving = true}>"Change role or employer"</MenuItem>
      <MenuItem on.click={await Server.people.set_disabled(person.id, not person.is_disabled)}>
        if person.is_disabled { "Enable" } else { "Disable" }
      </MenuItem>
      if person.is_invited {
        <MenuItem on.click={await Server.people.withdraw(person.id)}>
          "Withdraw invitation"
        </MenuItem>
      }
    </Menu>
    if @is_moving {
      <PositionDialog person={person} choices={choices} on.close={@is_moving = false}/>
    }
  </li>
}

fn describe(position: Position, choices: [Employer]) -> Text {
  match position {
    :administrator => "Administrator"
    :clerk(id) => "Clerk at {choices.first_where(it => it.id == id)?.name else "a new employer"}"
    :unassigned => "No employer"
  }
}
