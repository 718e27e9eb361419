// The administrator's list of employers.
import editing { Draft }
import locale
import ../../src/employers { Employer }
import ../../src/people
import ./layout { Shell }

view EmployersScreen() at "/employers" in Shell {
  live all = await Server.employers.list()
  live everyone = await Server.people.list()

  <title>"Employers"</title>
  <header>
    <hgroup>
      <h1>"Employers"</h1>
      <p>"Each employer's clerks see only that employer's corrections."</p>
    </hgroup>
    <form
      class="row"
      on.submit={
        _ = await Server.employers.add(form)
        form.reset()
      }
    >
      <div>
        <input name="name" aria-label="New employer" placeholder="Employer's name" required/>
      </div>
      <button class="primary">"Add employer"</button>
    </form>
  </header>
  if @all.is_empty() {
    <p class="empty">"Add the first employer, and then invite its payroll clerk."</p>
  }
  <ul class="list">
    for employer in @all {
      clerks = @everyone.filter(it => it.position == :clerk(employer.id) and not it.is_disabled)
      <EmployerRow employer={employer} clerks={clerks.map(clerk => clerk.name)}/>
    }
  </ul>
}

view EmployerRow(employer: Employer, clerks: List<Text>) {
  var is_renaming = false

  <li tabindex="-1">
    if @is_renaming {
      <NameEditor employer={employer} on.close={@is_renaming = false}/>
    } else {
      <div>
        <strong>{employer.name}</strong>
        <small>
          if clerks.is_empty() {
            "No clerk yet. " <a href="/people">"Invite one"</a>
          } else {
            "Payroll: {locale.list(clerks)}"
          }
        </small>
      </div>
      <a
        class="button ghost"
        href="/?filter=employer:{employer.id}"
        aria-label="Corrections from {employer.name}"
      >
        "Corrections"
      </a>
      <button class="ghost" aria-label="Rename {employer.name}" on.click={@is_renaming = true}>
        "Rename"
      </button>
    }
  </li>
}

view NameEditor(employer: Employer, on.close) {
  var draft = Draft.of(employer.name)

  <form
    class="row"
    edits={edit @draft}
    key={employer.id}
    on.submit={
      await Server.employers.rename(employer.id, form)
      on.close()
    }
  >
    <div><input aria-label="Name" value={edit @draft} required autofocus/></div>
    <button class="primary">"Save"</button>
    <button type="button" on.click={on.close()}>"Cancel"</button>
  </form>
}
