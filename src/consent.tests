import calls { Edit }
import tasks
import server/scenarios { TestClient }
import ./helpers/accounts { seated, signed_in }
import ./helpers/records { add_buyer, add_farm, approve_buyer }
import ./main { play }

with scenarios

const aare = BuyerDetails { name: "Aare", town: "Bern" }

// Returns a member of staff, Finca Luz's farmer, and the buyer Aare's id.
fn set_up() -> (TestClient, TestClient, Text) {
  staff = signed_in("admin")
  rosa = seated(staff, "rosa", :farm(add_farm(staff, "Finca Luz", :peru)))
  buyer_id = add_buyer(staff, "Aare")
  (staff, rosa, buyer_id)
}

test "nobody but a farm's own farmer chooses for it" {
  play(() => {
    (staff, rosa, id) = set_up()
    for other in [seated(staff, "urs", :buyer(id)), copy staff] {
      expect other.send(Server.consent.approve(id, Seen.of(aare))) fails e and e.kind is :forbidden
      expect other.send(Server.consent.withdraw(id)) fails e and e.kind is :forbidden
    }

    approve_buyer(seated(staff, "kofi", :farm(add_farm(staff, "Kofi's", :ghana))), id)
    expect not rosa.send(Server.consent.offered())[0].is_approved
    expect rosa.send(Server.consent.history()).is_empty()
  })
}

test "an approval can't be handed to another company, before it's given or after" {
  play(() => {
    (staff, rosa, id) = set_up()
    rival = BuyerDetails { name: "Rival", town: "Zug" }
    _ = staff.send(Server.buyers.update(id, Edit.of(aare, rival)))
    expect rosa.send(Server.consent.approve(id, Seen.of(aare))) fails e
      and e.code == "changed_elsewhere"

    approve_buyer(rosa, id)
    expect staff.send(Server.buyers.update(id, Edit.of(rival, aare))) fails e
      and e.message.contains("has approved")
  })
}

test "each choice is recorded once, however often it's sent" {
  play(() => {
    (_, rosa, id) = set_up()
    for _ in 0..2 { approve_buyer(rosa, id) }
    for _ in 0..2 { rosa.send(Server.consent.withdraw(id)) }
    expect rosa.send(Server.consent.history()).map(it => it.is_approved) == [false, true]
  })
}

test "if staff rename a buyer just as a farmer approves it, only one of them succeeds" {
  play(() => {
    simulate(only: [], () => {
      (staff, rosa, id) = set_up()
      rival = BuyerDetails { name: "Rival", town: "Zug" }
      replies = tasks.map_index(2, i => if i == 0 {
        staff.post_call(Server.buyers.update(id, Edit.of(aare, rival)))
      } else {
        rosa.post_call(Server.consent.approve(id, Seen.of(aare)))
      })

      expect replies.count(reply => reply.status() == 200) == 1
    })
  })
}

test "if two of a farm's people choose at once, the record ends with the choice that stands" {
  play(() => {
    staff = signed_in("admin")
    (farm_id, id) = (add_farm(staff, "Finca Luz", :peru), add_buyer(staff, "Aare"))
    (rosa, ines) = (seated(staff, "rosa", :farm(farm_id)), seated(staff, "ines", :farm(farm_id)))
    replies = simulate(only: [], () => tasks.map_index(4, i => if i % 2 == 0 {
      rosa.post_call(Server.consent.approve(id, Seen.of(aare)))
    } else {
      ines.post_call(Server.consent.withdraw(id))
    }))

    expect replies.all(reply => reply.status() == 200)
    past = rosa.send(Server.consent.history())
    expect past.first()?.is_approved == rosa.send(Server.consent.offered())[0].is_approved
    for at, choice in past.reversed() {
      expect (choice.is_approved, choice.made_by)
        == if at % 2 == 0 {
          (true, "rosa (rosa@example.com)")
        } else {
          (false, "ines (ines@example.com)")
        }
    }
  })
}

test "a choice that was saved without the buyer's town still has its name" {
  old_row = Choice {
    buyer_id: "1",
    buyer_name: "Aare",
    is_approved: true,
    user_id: "2",
    made_at: Moment.epoch(),
  }

  expect buyer_in(old_row) == "Aare"
}
