import random
import tasks
import test_tabs { css }
import server/scenarios { TestClient, anonymous, checkpoint, kill, start }
import ./account
import ./main { play }
import ./people
import ./reset
import ./roles { Role }
import ./scenes { id_of, invite_by, invited, mailed_code, signed_in }

test "an admin invites another admin, demotes them, and disables them" with scenarios, test_tabs {
  play(() => {
    (office, since) = (signed_in("admin").open_tab("/people"), checkpoint())
    office.click("Invite someone")
    office.type("Their name", "ann")
    office.type("Their email", "ann@example.com")
    office.type("Their role", "Admin")
    office.click("Invite")
    anonymous().send(Server.reset.set_password(mailed_code("ann", since), "a-password"))

    ann = signed_in("ann")
    expect ann.send(Server.people.list()).size == 2
    office.click("Change ann")
    office.click("Make checker")
    expect office.texts(css("tbody .badge")) == ["Admin", "Checker"]
    expect ann.send(Server.people.list()) fails e and e.kind is :forbidden
    office.click("Change ann")
    office.click("Disable account")
    expect ann.send(Server.people.list()) fails e and e.kind is :signed_out
  })
}

test "an admin can withdraw an invitation until it's accepted" with scenarios, test_tabs {
  play(() => {
    (ada, _) = (signed_in("admin"), invited("rae"))
    code = invite_by(ada, "flo")
    tab = ada.open_tab("/people")
    tab.click("Change flo")
    tab.click("Withdraw invitation")
    expect not tab.screen().contains("flo") and names(ada) == ["Ada", "rae"]
    expect not joins_by(code)

    tab.click("Change rae")
    expect tab.is_visible("Disable account") and not tab.is_visible("Withdraw invitation")
  })
}

test "only an admin can invite someone, give a role or disable an account" with scenarios {
  play(() => {
    ((ann, ann_id), (_, bo_id)) = (invited("ann", each(:reader, :checker)), invited("bo"))
    for call in [
      Server.people.invite("cy", "cy@example.com", :reader),
      Server.people.set_role(ann_id, :admin),
      Server.people.set_role(bo_id, :checker),
      Server.people.set_disabled(bo_id, true),
    ] {
      expect ann.send(call) fails e and e.kind is :forbidden
    }
  })
}

test "an admin can disable another, even the first, but not themselves" with scenarios {
  play(() => {
    ((ann, ann_id), first) = (invited("ann", :admin), signed_in("admin"))
    ann.send(Server.people.set_disabled(id_of(ann, "admin"), true))
    expect first.send(Server.people.list()) fails e and e.kind is :signed_out
    expect ann.send(Server.people.set_disabled(ann_id, true)) fails e and e.kind is :forbidden
  })
}

// A page with nobody left to check it goes to the admins, so there always has to be one.
test "one admin is left when two remove each other at once, and she can't step down"
    with scenarios {
  play(() => {
    ((ann, ann_id), ada) = (invited("ann", :admin), signed_in("admin"))
    (ids, is_disabling) = ([ann_id, id_of(ada, "admin")], each(true, false))
    admins = [ann, ada]
    removals = ids.map(id => {
      if is_disabling {
        Server.people.set_disabled(id, true)
      } else {
        Server.people.set_role(id, :checker)
      }
    })

    simulate(only: [], () => {
      _ = tasks.map_index(2, i => admins[i].post_call(removals[1 - i]))
    })

    for i, admin in admins { _ = admin.post_call(removals[i]) }
    expect admins.count(admin => admin.post_call(Server.people.list()).status() == 200) == 1
  })
}

test "a name that can't be seen is blank" with scenarios, test_tabs {
  play(() => {
    tab = signed_in("admin").open_tab("/people")
    tab.click("Invite someone")
    tab.type("Their name", "\u{ad}")
    tab.type("Their email", "ann@example.com")
    tab.click("Invite")
    expect tab.is_visible("Enter a name of up to 100 characters.")
  })
}

test "the first admin has the name that the settings give" with scenarios {
  play(() => {
    expect signed_in("admin").send(Server.account.me()).name == "Ada"
  })
}

// ## An admin's invitations end with her role

fn joins_by(code: Str) -> Bool {
  anonymous().post_call(Server.reset.set_password(code, "a-password")).status() == 200
}

fn names(admin: TestClient) -> List<Text> { admin.send(Server.people.list()).map(it => it.name) }

test "an admin who's disabled or demoted can't get back in by an invitation of hers"
    with scenarios {
  play(() => {
    (ada, (eve, eve_id)) = (signed_in("admin"), invited("eve", :admin))
    ended = [invite_by(eve, "eve2", :admin), invite_by(eve, "flo"), invite_by(eve, "hal")]
    expect joins_by(invite_by(eve, "gus"))
    hals = invite_by(ada, "hal")
    kill()
    start([])

    if each(true, false) {
      for is_disabled in [true, false] {
        ada.send(Server.people.set_disabled(eve_id, is_disabled))
        expect not ended.any(joins_by)
      }
    } else {
      for role in [Role.checker, :admin] {
        ada.send(Server.people.set_role(eve_id, role))
        expect not ended.any(joins_by)
      }
    }

    expect names(ada) == ["Ada", "eve", "hal", "gus"]
    expect signed_in("gus").send(Server.account.me()).name == "gus"
    expect joins_by(hals) and joins_by(invite_by(ada, "flo"))
  })
}

test "an invitation that she sends as she's being removed doesn't stand" with scenarios {
  play(() => {
    (ada, (eve, eve_id)) = (signed_in("admin"), invited("eve", :admin))
    racing = [
      Server.people.invite("eve2", "eve2@example.com", :admin),
      each(Server.people.set_disabled(eve_id, true), Server.people.set_role(eve_id, :checker)),
    ]
    simulate(only: [], () => {
      _ = tasks.map_index(2, i => [eve, ada][i].post_call(racing[i]))
    })

    expect names(ada) == ["Ada", "eve"]
  })
}

// A plain model of one address's account. `sender` is none once they've joined, and `code` is none
// once their link has ended.
data Account { name: Text, role: Role, sender: Text?, code: Text?, is_disabled: Bool = false }

fn Account.is_admin(self) -> Bool { @role is :admin and @sender is none and not @is_disabled }

test "a link lets someone in only while whoever last sent it has stayed an admin" (seed: u32)
    with scenarios {
  set_time_limit(5m)
  play(() => {
    _ = invited("eve", :admin)
    var model: List<Account> =
      ["admin", "eve"].map(name => Account { name, role: :admin, sender: none, code: none })
    var rng = random.new(seed), codes = List<Text>()
    for _ in 0..40 {
      admins = model.filter(it => it.is_admin()).map(it => it.name)
      actor = admins[rng.below(admins.size)]
      name: Text = ["admin", "eve", "flo", "gus", "hal", "ivy"][rng.below(6)]
      role = [Role.reader, :checker, :admin, :admin][rng.below(4)]
      if name == actor { continue }

      (admin, choice) = (signed_in(actor), rng.below(8))
      at = model.find_where(it => it.name == name) else model.size
      account = copy model.get(at)
      if account is none
          or (choice < 2 and account?.sender is not none and account?.is_disabled == false) {
        codes.push(invite_by(admin, name, role))
        invitation = Account { name, role, sender: actor, code: codes.last() }
        if account is none { model.push(invitation) } else { model[at] = invitation }
      } else if choice == 2 and account?.code is some(code) {
        expect joins_by(code)
        model[at] = Account { ..model[at], sender: none, code: none }
      } else if choice == 3 {
        kill()
        start([])
      } else if choice == 4 or model[at].is_disabled {
        is_disabled = not model[at].is_disabled
        admin.send(Server.people.set_disabled(id_of(admin, name), is_disabled))
        model[at] = Account { ..model[at], is_disabled, code: none }
      } else {
        admin.send(Server.people.set_role(id_of(admin, name), role))
        model[at].role = role
      }

      still_admins = model.filter(it => it.is_admin()).map(it => it.name)
      model.retain(it => it.sender is not some(sender) or still_admins.has(sender))
      expect signed_in(actor).send(Server.people.list()).map(it => (it.email, it.is_invited))
        == model.map(it => ("{it.name}@example.com", it.sender is not none))
    }

    for code in codes { expect joins_by(code) == model.any(it => it.code == code) }
  })
}
