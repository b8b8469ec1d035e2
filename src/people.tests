import random
import tasks
import test_tabs { css, open_tab }
import server/scenarios { anonymous, becomes_true, checkpoint, TestClient }
import ./account
import ./board
import ./helpers {
  headline, id_of, invited, join_by_form, joined, mailed_code, moved_in, signed_in,
}
import ./main { play }
import ./people
import ./reset
import ./roles { Role }

test "a newcomer sees the board as soon as the keeper lets them in" with scenarios, test_tabs {
  play(() => {
    tab = open_tab("/")
    join_by_form(tab, "ann")
    expect headline(tab) == "Nearly there"
    expect tab.has_text(css("main"), "Ask the bin's keeper to let you in.")
    signed_in("keeper").open_tab("/people").click("Let ann@example.com in")
    expect becomes_true(15s, () => tab.has_text(css("main"), "back left"))
  })
}

test "a keeper invites another, demotes them, and disables them" with scenarios, test_tabs {
  play(() => {
    (office, since) = (signed_in("keeper").open_tab("/"), checkpoint())
    office.click("People")
    office.type("Their name", "ann")
    office.type("Their email", "ann@example.com")
    office.type("Their role", "keeper")
    office.click("Invite")
    anonymous().send(Server.reset.set_password(mailed_code("ann", since), "a-password"))

    ann = signed_in("ann")
    expect ann.send(Server.people.list()).size == 2
    office.click("Make ann@example.com a housemate")
    expect ann.send(Server.people.list()) fails e and e.kind is :forbidden
    office.click("Disable ann@example.com")
    expect ann.send(Server.board.status()) fails e and e.kind is :signed_out
  })
}

test "only a keeper invites people, lets them in or disables them" with scenarios {
  play(() => {
    (ann, mal) = (moved_in("ann"), joined("mal"))
    mal_id = id_of(signed_in("keeper"), "mal")
    for caller in [ann, mal] {
      inviting = Server.people.invite("cy", "cy@example.com", :housemate)
      expect caller.send(inviting) fails e and e.kind is :forbidden
      expect caller.send(Server.people.set_role(mal_id, :housemate)) fails e
        and e.kind is :forbidden
      expect caller.send(Server.people.set_disabled(mal_id, true)) fails e and e.kind is :forbidden
    }
  })
}

test "a keeper can disable another, even the first, but not themselves" with scenarios {
  play(() => {
    ((ann, ann_id), first) = (invited("ann", :keeper), signed_in("keeper"))
    ann.send(Server.people.set_disabled(id_of(ann, "keeper"), true))
    expect first.send(Server.people.list()) fails e and e.kind is :signed_out
    expect ann.send(Server.people.set_disabled(ann_id, true)) fails e and e.kind is :forbidden
    expect ann.send(Server.people.set_role(ann_id, :housemate)) fails e and e.kind is :forbidden
  })
}

test "two keepers who remove each other at once leave one keeper" with scenarios {
  is_disabling = each(true, false)
  play(() => {
    simulate(only: [], () => {
      ((ann, ann_id), first) = (invited("ann", :keeper), signed_in("keeper"))
      (rivals, keepers) = ([id_of(ann, "keeper"), ann_id], [ann, first])
      replies = tasks.map_index(2, i => {
        if is_disabling {
          return keepers[i].post_call(Server.people.set_disabled(rivals[i], true))
        }

        keepers[i].post_call(Server.people.set_role(rivals[i], :housemate))
      })

      expect replies.count(reply => reply.status() == 200) == 1
      expect keepers.count(keeper => keeper.post_call(Server.people.list()).status() == 200) == 1
    })
  })
}

test "making someone a keeper asks first" with scenarios, test_tabs {
  play(() => {
    (ann, tab) = (moved_in("ann"), signed_in("keeper").open_tab("/people"))
    tab.click("Make ann@example.com a keeper")
    is_sure = each(true, false)
    tab.click(if is_sure { "Yes" } else { "Cancel" })
    expect ann.send(Server.account.profile()).is_keeper == is_sure
  })
}

// Returns the code in the link that's mailed to them.
fn invites(keeper: TestClient, name: Str, role: Role = :housemate) -> Text {
  since = checkpoint()
  keeper.send(Server.people.invite(name, "{name}@example.com", role))
  mailed_code(name, since)
}

fn accepts(code: Str) -> Bool {
  anonymous().post_call(Server.reset.set_password(code, "a-password")).status() == 200
}

test "a withdrawn invitation's link is refused, and its address can be invited again"
    with scenarios, test_tabs {
  play(() => {
    keeper = signed_in("keeper")
    (first_link, tab) = (invites(keeper, "ann"), keeper.open_tab("/people"))
    tab.click("Withdraw the invitation to ann@example.com")
    expect tab.texts(css(".people small")) == ["keeper@example.com"]
    expect not accepts(first_link)
    expect accepts(invites(keeper, "ann"))
    expect headline(signed_in("ann").open_tab("/")) == "Yes, they're hungry!"
  })
}

test "a keeper's invitations end when they're disabled or demoted, and stay ended"
    with scenarios, test_tabs {
  (is_disabling, is_back) = (each(true, false), each(true, false))
  play(() => {
    (first, (second, second_id)) = (signed_in("keeper"), invited("kim", :keeper))
    (a, b) = (invites(second, "a", :keeper), invites(second, "b"))
    expect accepts(invites(second, "c"))
    _ = invites(second, "d")
    d = invites(first, "d")

    if is_disabling {
      first.send(Server.people.set_disabled(second_id, true))
      if is_back { first.send(Server.people.set_disabled(second_id, false)) }
    } else {
      first.send(Server.people.set_role(second_id, :housemate))
      if is_back { first.send(Server.people.set_role(second_id, :keeper)) }
    }

    expect not accepts(a) and not accepts(b)
    expect first.open_tab("/people").texts(css(".people small")).sorted()
      == ["c@example.com", "d@example.com", "keeper@example.com", "kim@example.com"]
    expect accepts(d)
    for name in ["c", "d"] { _ = signed_in(name).send(Server.board.status()) }
  })
}

test "an invitation that races its sender's removal doesn't outlast it" with scenarios {
  is_disabling = each(true, false)
  play(() => {
    simulate(only: [], () => {
      (first, (second, second_id)) = (signed_in("keeper"), invited("kim", :keeper))
      code = invites(second, "a")
      removal = if is_disabling {
        Server.people.set_disabled(second_id, true)
      } else {
        Server.people.set_role(second_id, :housemate)
      }

      statuses = tasks.map_index(3, i => match i {
        0 => first.post_call(removal).status()
        1 => anonymous().post_call(Server.reset.set_password(code, "a-password")).status()
        else => second.post_call(Server.people.invite("b", "b@example.com", :keeper)).status()
      })

      listed = first.send(Server.people.list())
      expect statuses[0] == 200 and statuses[2] < 500 and not listed.any(it => it.is_invited)
      expect listed.any(it => it.name == "a") == (statuses[1] == 200)
    })
  })
}

data PlainSender { name: Text, id: Text, role: Role = :keeper, is_disabled: Bool = false }

fn PlainSender.is_keeper(self) -> Bool { @role is :keeper and not @is_disabled }

data PlainGuest { name: Text, code: Text = "", sender: Int = 0, has_link: Bool = false }

// The steps come from a seed, since a generated list is seldom long enough for them to meet.
test "a link works just if its last sender has been a keeper ever since" (seed: u32)
    with scenarios {
  set_time_limit(120s)
  play(() => {
    first = signed_in("keeper")
    var senders = ["kim", "lee"].map(name => PlainSender { name, id: invited(name, :keeper).1 })
    var guests = ["ann", "bo"].map(name => PlainGuest { name }), rng = random.new(seed)
    for step in 0..60 {
      (s, role) =
        (rng.below(2), if rng.below(2) == 0 { Role.keeper } else { Role.all[rng.below(2)] })
      edit guest = guests[rng.below(2)]
      match rng.below(6) {
        0 => {
          senders[s].is_disabled = rng.below(3) == 0
          first.send(Server.people.set_disabled(senders[s].id, senders[s].is_disabled))
        }
        1 => {
          senders[s].role = role
          first.send(Server.people.set_role(senders[s].id, role))
        }
        2 => {
          expect accepts(guest.code) == guest.has_link
          if guest.has_link { guest = PlainGuest { name: "guest{step}" } }
        }
        else => if senders[s].is_keeper() {
          code = invites(signed_in(senders[s].name), guest.name, role)
          guest = PlainGuest { name: guest.name, code, sender: s, has_link: true }
        }
      }

      for edit other in guests {
        if not senders[other.sender].is_keeper() { other.has_link = false }
      }

      expect first.send(Server.people.list())
          .filter(it => it.is_invited)
          .map(it => it.name)
          .sorted()
        == guests.filter(it => it.has_link).map(it => it.name).sorted()
    }
  })
}
