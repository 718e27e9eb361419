// The dialogs that invite someone, and change what they may do.
import editing { Draft }
import widgets/dialog
import ../../src/employers { Employer }
import ../../src/people { Invitation, Person, Position }
import ./layout { Field, FormButtons }

pub view InviteDialog(choices: List<Employer>, on.close) {
  var draft = Draft<Invitation>.blank().preset((edit new) => new.position.set(:clerk("")))

  <dialog.Dialog aria-label="Invitation" on.close={on.close()}>
    <h2>"Invite someone"</h2>
    <form
      edits={edit @draft}
      key="invitation"
      on.submit={
        await Server.people.invite(form)
        on.close()
      }
    >
      <Field label="Their name" value={edit @draft.name} required autocomplete="off"/>
      <Field
        label="Their email"
        value={edit @draft.email}
        type="email"
        required
        autocomplete="off"
      />
      <PositionFields position={edit @draft.position} choices={choices}/>
      <FormButtons label="Send invitation" on.cancel={on.close()}/>
    </form>
  </dialog.Dialog>
}

pub view PositionDialog(person: Person, choices: List<Employer>, on.close) {
  var draft = Draft.of(person.position)

  <dialog.Dialog aria-label="Role and employer" on.close={on.close()}>
    <h2>{person.name}</h2>
    <form
      edits={edit @draft}
      key={person.id}
      on.submit={
        await Server.people.set_position(person.id, form)
        on.close()
      }
    >
      <PositionFields position={edit @draft} choices={choices}/>
      <FormButtons label="Save" on.cancel={on.close()}/>
    </form>
  </dialog.Dialog>
}

view PositionFields(edit position: Draft<Position>, choices: List<Employer>) {
  <label>
    "Role"
    <select value={edit @position}>
      <option value="clerk">"Payroll clerk"</option>
      <option value="administrator">"Pension administrator"</option>
      <option value="unassigned">"Clerk with no employer for now"</option>
    </select>
  </label>
  if @position.clerk.is_on() {
    <div>
      <label>
        "Employer"
        <select value={edit @position.clerk} required>
          <option value="">"Choose an employer"</option>
          for employer in choices { <option value={employer.id}>{employer.name}</option> }
        </select>
      </label>
    </div>
  } else if @position.text() == "administrator" {
    <p class="muted">
      "An administrator sees every employer's corrections, and can demote or disable you."
    </p>
  }
}
