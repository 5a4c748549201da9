// The head masons' list of accounts. Anyone else's query is refused, and they get the error page.
import avatar { Avatar }
import ../../src/people { Person }
import ../../src/roles { Role }
import ./layout { Field }
import ./shell { TownShell }

view PeopleScreen() at "/people" in TownShell {
  live everyone = await Server.people.list()

  <title>"The team"</title>
  <h1>"The team"</h1>
  <div class="columns">
    <section class="wide">
      <h2>"Who can sign in"</h2>
      <ul class="list">
        for person in @everyone { <PersonRow person={person}/> }
      </ul>
    </section>
    <section>
      <h2>"Invite someone"</h2>
      <InvitationForm/>
    </section>
  </div>
}

view InvitationForm() {
  <form
    on.submit={
      await Server.people.invite(form)
      form.reset()
    }
  >
    <Field label="Their name" name="name" required autocomplete="off"/>
    <Field label="Their email" name="email" type="email" required autocomplete="off"/>
    <label>
      "Their role"
      <select name="role">
        for role in Role.all { <option value={role}>{role.title}</option> }
      </select>
    </label>
    <p class="muted">
      "A head mason can demote or disable any other, including you. That ends their unused invitations."
    </p>
    <button class="primary">"Invite"</button>
  </form>
}

view PersonRow(person: Person) {
  <li tabindex="-1">
    <Avatar name={person.name}/>
    <div>
      {person.name}
      <small>"{person.role.title} · {person.email}"</small>
      if person.invited_by is some(inviter) { <small>"Invited by {inviter}"</small> }
    </div>
    if person.is_invited { <span class="badge">"Invited"</span> }
    if person.is_disabled { <span class="badge danger">"Disabled"</span> }
    if person.may_change {
      for role in Role.all if role != person.role {
        title = role.title.lower_ascii()
        <button
          class="ghost small"
          aria-label="Make {person.email} {title}"
          on.click={await Server.people.set_role(person.id, role)}
        >
          "Make {title}"
        </button>
      }
      verb = if person.is_disabled { "Enable" } else { "Disable" }
      <button
        class="ghost small"
        aria-label="{verb} {person.email}"
        on.click={await Server.people.set_disabled(person.id, not person.is_disabled)}
      >
        {verb}
      </button>
      if person.is_invited {
        <button
          class="ghost small"
          aria-label="Delete {person.email}"
          on.click={await Server.people.withdraw(person.id)}
        >
          "Delete"
        </button>
      }
    }
  </li>
}
