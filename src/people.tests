import test_tabs { css, open_tab }
import server/scenarios { TestClient, anonymous, checkpoint }
import ./account { mailed_code, signed_in }
import ./cast { approved }
import ./desk
import ./mailbag { mail_after }
import ./main { play }
import ./people
import ./reset
import ./roles { Role }

// Returns someone whom the admin has invited, and their account's id.
pub fn invited(name: Str, role: Role = :customer) -> (TestClient, Text) {
  (admin, since) = (signed_in("admin"), checkpoint())
  admin.send(Server.people.invite(name, "{name.lower_ascii()}@example.com", role))
  anonymous().send(Server.reset.set_password(mailed_code(name, since), "a-password"))
  (signed_in(name), id_of(admin, name.lower_ascii()))
}

pub fn id_of(staff: TestClient, name: Str) -> Text {
  everyone = staff.send(Server.people.list())
  copy (everyone.first_where(it => it.email == "{name}@example.com") else panic("not listed")).id
}

test "an admin invites a coordinator, demotes them, and disables them" with scenarios, test_tabs {
  play(() => {
    (office, since) = (signed_in("admin").open_tab("/account"), checkpoint())
    office.click("People")
    office.click("Invite someone")
    office.type("Their name", "ann")
    office.type("Their email", "ann@example.com")
    office.type("Their role", "coordinator")
    office.click("Invite")
    anonymous().send(Server.reset.set_password(mailed_code("ann", since), "a-password"))

    ann = signed_in("ann")
    expect ann.send(Server.people.list()).size == 2
    office.click("Change ann@example.com")
    office.click("Make customer")
    expect ann.send(Server.people.list()) fails e and e.kind is :forbidden
    office.click("Change ann@example.com")
    office.click("Disable")
    expect ann.send(Server.people.list()) fails e and e.kind is :signed_out
  })
}

test "a coordinator can't invite another, or change their equals or an admin" with scenarios {
  play(() => {
    ((ann, _), _) = (invited("ann", :coordinator), invited("bo", :coordinator))
    inviting = Server.people.invite("cy", "cy@example.com", :coordinator)
    expect ann.send(inviting) fails e and e.kind is :forbidden
    for person in ann.send(Server.people.list()) {
      expect ann.send(Server.people.set_disabled(person.id, true)) fails e and e.kind is :forbidden
    }
  })
}

test "an admin can disable another, even the first, but not themselves" with scenarios {
  play(() => {
    ((ann, ann_id), first) = (invited("ann", :admin), signed_in("admin"))
    ann.send(Server.people.set_disabled(id_of(ann, "admin"), true))
    expect first.send(Server.people.list()) fails e and e.kind is :signed_out
    expect ann.send(Server.people.set_disabled(ann_id, true)) fails e and e.kind is :forbidden
  })
}

test "a coordinator can't make a member a knitter, or rename them, by inviting them"
    with scenarios {
  play(() => {
    ((ann, _), (bo, bo_id)) = (invited("ann", :coordinator), invited("bo"))
    expect ann.send(Server.people.set_role(bo_id, :knitter)) fails e and e.kind is :forbidden
    expect ann.send(Server.people.invite("Una", "bo@example.com", :knitter)) fails _
    expect bo.send(Server.account.my_name()) == "bo" and not bo.send(Server.account.is_knitter())
  })
}

test "a withdrawn invitation's link doesn't work, and a member can't be withdrawn" with scenarios {
  play(() => {
    ((bo, bo_id), admin, since) = (invited("bo"), signed_in("admin"), checkpoint())
    admin.send(Server.people.invite("Sif", "sif@example.com", :knitter))
    code = mailed_code("sif", since)
    admin.send(Server.people.withdraw(id_of(admin, "sif")))
    expect anonymous().send(Server.reset.set_password(code, "a-password")) fails _

    expect admin.send(Server.people.withdraw(bo_id)) fails _
    expect bo.send(Server.account.my_name()) == "bo"
  })
}

test "an admin invites a knitter, who can't see the list of people" with scenarios {
  play(() => {
    ((ann, _), since) = (invited("ann", :coordinator), checkpoint())
    signed_in("admin").send(Server.people.invite("Sif", "sif@example.com", :knitter))
    code = mailed_code("sif", since)

    // A coordinator's invitation doesn't replace it.
    expect ann.send(Server.people.invite("Sif", "sif@example.com", each(Role.all))) fails e
      and e.kind is :forbidden
    anonymous().send(Server.reset.set_password(code, "a-password"))
    expect ann.send(Server.people.list()).count(person => person.role is :knitter) == 1
    expect signed_in("sif").send(Server.people.list()) fails e and e.kind is :forbidden
  })
}

test "a coordinator can't make her own second address a knitter" with scenarios {
  play(() => {
    (scene, (kata, _)) = (approved(), invited("Kata", :coordinator))
    check_cant_invite_knitter(kata, "kata2")

    since = checkpoint()
    kata.send(Server.people.invite("Kata", "kata2@example.com", :customer))
    code = mailed_code("kata2", since)
    check_cant_invite_knitter(kata, "kata2")

    anonymous().send(Server.reset.set_password(code, "a-password"))
    expect kata.send(Server.desk.assign(scene.assignment(), id_of(kata, "kata2"))) fails e
      and e.message.contains("isn't one of the association's knitters")
  })
}

// It's refused, and nothing is saved or mailed.
fn check_cant_invite_knitter(staff: TestClient, name: Str) {
  before = staff.send(Server.people.list())
  sent = mail_after(() => {
    expect staff.send(Server.people.invite("Sif", "{name}@example.com", :knitter)) fails e
      and e.kind is :forbidden
  })

  expect sent.all.is_empty() and staff.send(Server.people.list()) == before
}

test "only an admin's form offers the knitter's role" with scenarios, test_tabs {
  play(() => {
    (office, desk) =
      (signed_in("admin").open_tab("/people"), invited("Kata", :coordinator).0.open_tab("/people"))
    office.click("Invite someone")
    expect office.count(css("dialog option")) == 4 and office.value("Their role") == "knitter"

    desk.click("Invite someone")
    expect desk.count(css("dialog option")) == 1 and desk.value("Their role") == "customer"
    desk.type("Their name", "Bo")
    desk.type("Their email", "bo@example.com")
    desk.click("Invite")
    expect desk.is_visible("bo@example.com")
  })
}
