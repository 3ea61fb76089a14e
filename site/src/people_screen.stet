// The staff's list of accounts. For anyone else the query is refused, and they get the error page.
import widgets/dialog
import ../../share/names { with_email }
import ../../src/account
import ../../src/people { Person }
import ../../src/roles { Role }
import ./layout { Field, Shell }
import ./tries

view PeopleScreen() at "/people" in Shell {
  live everyone = await Server.people.list()
  live is_admin = await Server.account.is_admin()

  fn invite(name: account.UserName, email: Text, role: Role) {
    await tries.send([name], () => await Server.people.invite(name, email, role))
  }

  <title>"People"</title>
  <h1>"People"</h1>
  <ul class="list">
    for person in @everyone { <PersonRow person={person} is_admin={@is_admin}/> }
  </ul>
  <h2>"Invite someone"</h2>
  <form
    class="card form-card"
    on.submit={
      await invite(form)
      form.reset()
    }
  >
    <Field label="Their name, or their firm's" name="name" required autocomplete="off"/>
    <Field label="Their email" name="email" type="email" required autocomplete="off"/>
    <label>
      "Their role"
      <select name="role">
        for role in Role.all.filter(it => @is_admin or it is :buyer) key role {
          <option value={role}>{role.name}</option>
        }
      </select>
    </label>
    if @is_admin {
      <p class="muted">"An admin can demote or disable any other admin, including you."</p>
    }
    <button class="primary">"Invite"</button>
  </form>
}

view PersonRow(person: Person, is_admin: Bool) {
  <li tabindex="-1">
    <div>
      {with_email(person.name, person.email)}
      <small>
        {person.role.name}
        if person.is_invited { ", invited" }
        if person.is_disabled { ", disabled" }
      </small>
    </div>
    if person.may_change {
      for role in Role.all.filter(it => is_admin and it != person.role) key role {
        <button
          aria-label="Make {person.email} {role.name}"
          on.click={await give_role(person, role)}
        >
          "Make {role.name}"
        </button>
      }
      verb = if person.is_disabled { "Enable" } else { "Disable" }
      <button
        aria-label="{verb} {person.email}"
        on.click={await Server.people.set_disabled(person.id, not person.is_disabled)}
      >
        {verb}
      </button>
      if person.is_invited {
        <button
          aria-label="Delete {person.email}"
          on.click={await Server.people.withdraw(person.id)}
        >
          "Delete"
        </button>
      }
    }
  </li>
}

// One stray click shouldn't show a buyer all of their competitors' orders.
fn give_role(person: Person, role: Role) {
  if person.role is :buyer {
    is_sure = await dialog.confirm(
      "Make {person.name} {role.name}?",
      detail: "They'll see every buyer's orders, and can no longer order themselves.",
      accept: "Give the role",
    )

    if not is_sure { return }
  }

  await Server.people.set_role(person.id, role)
}
