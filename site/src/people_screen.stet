// The organizers' list of accounts. Anyone else is refused, and gets the error page.
import widgets/dialog
import widgets/toasts
import ../../src/account
import ../../src/people { Person }
import ../../src/reports
import ../../src/roles { Role }
import ./layout { Field }
import ./organize { Organize }

view PeopleScreen() at "/organize/people" in Organize {
  live everyone = await Server.people.list()
  live is_admin = await Server.account.is_admin()

  <title>"People"</title>
  <ul class="list">
    for person in @everyone { <PersonRow person={person} is_admin={@is_admin}/> }
  </ul>
  <h2>"Invite someone"</h2>
  <form
    class="card short-form"
    on.submit={
      await Server.people.invite(form)
      form.reset()
    }
  >
    <Field label="Their name" name="name" required autocomplete="off"/>
    <Field label="Their email" name="email" type="email" required autocomplete="off"/>
    <label>
      "Their role"
      <select name="role">
        for role in Role.all.filter(it => @is_admin or it is :shopper) key role {
          <option value={role}>{role.name}</option>
        }
      </select>
    </label>
    if @is_admin {
      <p class="muted">"An admin can demote or disable any other admin, including you."</p>
    }
    <button class="primary">"Invite"</button>
  </form>
}

view PersonRow(person: Person, is_admin: Bool) {
  <li tabindex="-1">
    <div class="person">
      <div class="address" dir="ltr">{person.email}</div>
      <div class="person-name">{person.name}</div>
      <small>
        {person.role.name}
        if person.is_invited { ", invited" }
      </small>
    </div>
    if person.may_change {
      for role in Role.all.filter(it => is_admin and it != person.role) key role {
        <MakeRole person={person} role={role}/>
      }
      verb = if person.is_disabled { "Enable" } else { "Disable" }
      <button
        aria-label="{verb} {person.email}"
        on.click={await Server.people.set_disabled(person.id, not person.is_disabled)}
      >
        {verb}
      </button>
      if person.is_disabled { <RemoveReports person={person}/> }
      if person.is_invited {
        <button
          aria-label="Delete {person.email}"
          on.click={await Server.people.withdraw(person.id)}
        >
          "Delete"
        </button>
      }
    }
  </li>
}

// These two ask by address alone, since anyone can choose a name that passes for a neighbor.
view MakeRole(person: Person, role: Role) {
  <button
    aria-label="Make {person.email} {role.name}"
    on.click={
      question = "Make {person.email} {with_article(role)}?"
      if await dialog.confirm(question, accept: "Change their role") {
        await Server.people.set_role(person.id, role)
      }
    }
  >
    "Make {role.name}"
  </button>
}

table with_article(role: Role) -> Str {
  :shopper   => "a shopper"
  :organizer => "an organizer"
  :admin     => "an admin"
}

view RemoveReports(person: Person) {
  <button
    aria-label="Remove the reports of {person.email}"
    on.click={
      question = "Remove every price that {person.email} has reported?"
      if await dialog.confirm(
        question,
        "This can't be undone.",
        accept: "Remove them",
        is_destructive: true,
      ) {
        await Server.reports.remove_all_by(person.id)
        toasts.show("The reports of {person.email} have been removed.")
      }
    }
  >
    "Remove their reports"
  </button>
}
