// Gets a scene its people. `Server.FILE.NAME(…)` makes the call that the page would. A client's
// `send` sends it and returns the result, or fails as it would on the page. `post_call` returns the
// whole reply.
import server/scenarios {
  Checkpoint, TestClient, anonymous, as_user, becomes_true, checkpoint, last_as_reply,
}
import ../account
import ../entries
import ../people
import ../reset
import ../roles { Role }

// The settings in `play` add an admin, who is `signed_in("admin")`.
pub fn signed_in(name: Str) -> TestClient {
  signing_in = Server.account.sign_in("{name}@example.com", "a-password")
  as_user(name).with_login(anonymous().post_call(signing_in))
}

// Returns someone who has accepted the admin's invitation, and signed in.
pub fn invited(name: Str, role: Role = :member) -> TestClient {
  (admin, since) = (signed_in("admin"), checkpoint())
  admin.send(Server.people.invite(name, "{name.lower_ascii()}@example.com", role))
  anonymous().send(Server.reset.set_password(mailed_code(name, since), "a-password"))
  signed_in(name)
}

// Invites a member who doesn't use their link, and returns their account's id.
pub fn not_yet_joined(staff: TestClient, name: Str) -> Text {
  email = "{name.lower_ascii()}@example.com"
  staff.send(Server.people.invite(name, email, :member))
  everyone = staff.send(Server.people.list())
  everyone.first_where(it => it.email == email)?.id else panic("they're listed")
}

pub fn id_of(member: TestClient) -> Text { member.send(Server.entries.choices()).my_id }

// Returns the code at the end of the link in the newest mail to them.
pub fn mailed_code(name: Str, since: Checkpoint) -> Text {
  to_them: Text = "MAIL {name.lower_ascii()}@example.com"
  expect becomes_true(20s, () => not since.outgoing_calls(to_them).is_empty())
  link = copy last_as_reply(since.outgoing_calls(to_them)).body.lines()[0]
  Text(link.cut('#').1 else panic("the mail begins with its link"))
}
