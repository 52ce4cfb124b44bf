// The head banders' list of accounts. Anyone else's query is refused, and they get the error page.
import avatar { Avatar }
import ../../src/people { Person }
import ../../src/roles { Role }
import ./layout { Field, Shell }

view PeopleScreen() at "/people" in Shell {
  live everyone = await Server.people.list()

  <title>"People"</title>
  <main class="flow">
    <hgroup>
      <h1>"People"</h1>
      <p>
        "Invite the crew here. A trainee can post birds, and a bander can also rule candidates out."
      </p>
    </hgroup>
    <div class="columns">
      <ul class="list wide people">
        for person in @everyone { <PersonRow person={person}/> }
      </ul>
      <div><InviteForm/></div>
    </div>
  </main>
}

view InviteForm() {
  <form
    class="card"
    on.submit={
      await Server.people.invite(form)
      form.reset()
    }
  >
    <h2>"Invite someone"</h2>
    <Field label="Their name" name="name" required autocomplete="off"/>
    <Field label="Their email" name="email" type="email" required autocomplete="off"/>
    <label>
      "Their role"
      <select name="role">
        for role in Role.all key role { <option value={role}>{role.title}</option> }
      </select>
    </label>
    <p class="muted">"A head bander can demote or disable any other, including you."</p>
    <button class="primary">"Invite"</button>
  </form>
}

view PersonRow(person: Person) {
  <li tabindex="-1">
    <Avatar name={person.name}/>
    <div>
      {person.name}
      <small>
        {person.email}
        if person.is_invited { ", invited" }
        if person.is_disabled { ", disabled" }
      </small>
    </div>
    if person.may_change {
      <RoleButtons person={person}/>
      verb = if person.is_disabled { "Enable" } else { "Disable" }
      <button
        class="ghost small"
        aria-label="{verb} {person.email}"
        on.click={await Server.people.set_disabled(person.id, not person.is_disabled)}
      >
        {verb}
      </button>
      if person.is_invited {
        <button
          class="ghost small"
          aria-label="Delete {person.email}"
          on.click={await Server.people.withdraw(person.id)}
        >
          "Delete"
        </button>
      }
    } else {
      <span class="badge">{person.role.title}</span>
    }
  </li>
}

view RoleButtons(person: Person) {
  <span class="segmented" role="group" aria-label="Role of {person.email}">
    for role in Role.all key role {
      <button
        class="small"
        aria-label="Make {person.email} a {role.title.lower_ascii()}"
        aria-pressed={role == person.role}
        on.click={await Server.people.set_role(person.id, role)}
      >
        {role.title}
      </button>
    }
  </span>
}
