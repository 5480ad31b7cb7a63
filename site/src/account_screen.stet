// A user's own account.
import editing { Draft }
import widgets/toasts
import ../../share/contact { Contact }
import ../../src/account
import ../../src/contacts
import ./layout { Field, Shell }

view AccountScreen() at "/account" in Shell {
  live name = await Server.account.my_name()
  live contact = await Server.contacts.mine()

  <title>"Your account"</title>
  <h1>"Your account"</h1>
  <div class="columns account">
    <NameForm name={@name}/>
    <ContactForm contact={@contact}/>
    <PasswordForm/>
  </div>
}

view NameForm(name: account.UserName) {
  var draft = Draft.of(name)

  <form
    class="card"
    edits={edit @draft}
    key={1}
    on.submit={
      await Server.account.rename(form)
      toasts.show("Your name is saved.", kind: :success)
    }
  >
    <h2>"Name"</h2>
    <Field label="Your name on the board" value={edit @draft} required autocomplete="name"/>
    <button class="primary">"Save name"</button>
  </form>
}

view ContactForm(contact: Contact) {
  var draft = Draft.of(contact)

  <form
    class="card"
    edits={edit @draft}
    key={1}
    data-never-store=""
    on.submit={
      await Server.contacts.save(form)
      toasts.show("Your emergency contact is saved.", kind: :success)
    }
  >
    <hgroup>
      <h2>"Emergency contact"</h2>
      <p>"Only controllers see this, and only while you lead a party that's on the board."</p>
    </hgroup>
    <Field label="Your phone" type="tel" autocomplete="tel" value={edit @draft.phone}/>
    <Field label="Next of kin" autocomplete="off" value={edit @draft.next_of_kin}/>
    <Field label="Next of kin's phone" type="tel" autocomplete="off" value={edit @draft.kin_phone}/>
    <button class="primary">"Save contact"</button>
  </form>
}

view PasswordForm() {
  var is_changed = false

  <form
    class="card"
    on.submit={
      @is_changed = false
      await Server.account.change_password(form)
      form.reset()
      @is_changed = true
    }
  >
    <h2>"Password"</h2>
    <Field
      label="Current password"
      name="old_password"
      type="password"
      required
      autocomplete="current-password"
    />
    <Field
      label="New password"
      name="new_password"
      type="password"
      required
      autocomplete="new-password"
    />
    <button class="primary">"Change password"</button>
    <p role="status">
      if @is_changed { "Your password has been changed." }
    </p>
  </form>
}
