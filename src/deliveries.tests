import tasks
import test_tabs { css }
import server/scenarios { kill, start }
import ./batches
import ./blends
import ./helpers/factories { three_sales }
import ./helpers/records { blending, delivering, left_of_blends, of_blend, too_early }
import ./helpers/strands { take_part }
import ./main { play }
import ./releases

with scenarios

test "a delivery uses stock, and releases its batch to its buyer alone" {
  play(() => {
    it = three_sales()
    expect left_of_blends(it.staff) == [71_000, 0]
    expect it.urs.send(Server.batches.open(1)).grams == 90_000
    expect it.zoe.send(Server.batches.open(2)).grams == 19_000
    expect it.zoe.send(Server.batches.open(1)) fails e and e.kind is :not_found
  })
}

test "a delivery that's too light, too heavy or wrongly dated is refused, and changes nothing" {
  play(() => {
    it = three_sales()
    for (call, reason) in [
      (delivering(1, it.zeller, 71_001), "Only 71’000 g of B-0001 is left."),
      (delivering(2, it.zeller, 1), "Only 0 g of B-0002 is left."),
      (blending([of_blend(2, 1)]), "Only 0 g of B-0002 is left."),
      (delivering(1, it.zeller, 1, on: "2026-11-01"), "can't be older than B-0001"),
      (delivering(1, it.zeller, 1, on: "2027-03-02"), "in the future"),
      (delivering(1, it.zeller, 1, on: "1999-12-31"), too_early),
      (delivering(3, it.zeller, 1), "no such blend"),
      (delivering(1, "nobody", 1), "no such buyer"),
    ] {
      expect it.staff.send(call) fails e and e.message.contains(reason)
    }

    // The type of a call can't hold 0 g, so this one is written out.
    valid = it.staff.new_call(delivering(1, it.zeller, 7))
    expect it.staff.post(valid.path, valid.body.replace("\"grams\":7", "\"grams\":0")).status()
      == 400

    for outsider in [it.zoe, it.rosa] {
      expect outsider.send(delivering(1, it.zeller, 1)) fails e and e.kind is :forbidden
      expect outsider.send(Server.deliveries.cancel(3)) fails e and e.kind is :forbidden
    }

    expect left_of_blends(it.staff) == [71_000, 0]
    expect it.staff.send(Server.releases.recipients(1)) == [copy it.aare]
    expect it.staff.send(delivering(1, it.zeller, 1, on: "2026-11-02")) == 4
    expect it.staff.send(delivering(1, it.zeller, 70_999, on: "2027-03-01")) == 5
  })
}

test "a batch that was delivered can't be deleted, or taken back from that buyer" {
  play(() => {
    it = three_sales()
    expect it.staff.send(Server.releases.take_back(2, it.zeller)) fails e
      and e.message.contains("has a delivery")
    expect it.staff.send(Server.blends.delete(2)) fails e and e.message.contains("delivered")
    expect it.zoe.send(Server.batches.open(2)).grams == 19_000

    // Aare's delivery of this batch, and Zeller's of another, don't count.
    it.staff.send(Server.releases.release(1, it.zeller))
    it.staff.send(Server.releases.take_back(1, it.zeller))
    expect left_of_blends(it.staff) == [71_000, 0]
  })
}

test "two of the staff race to deliver more than half of a blend, and one is accepted" {
  play(() => {
    it = three_sales()
    simulate(only: [], () => {
      replies = tasks.map_index(2, _ => it.staff.post_call(delivering(1, it.zeller, 40_000)))
      expect replies.filter(reply => reply.status() == 200).map(reply => reply.int_at("")) == [4]
      expect left_of_blends(it.staff) == [31_000, 0]
    })
  })
}

test "a delivery takes its cocoa once, through crashes, disk faults and a restart" {
  play(() => {
    it = three_sales()
    same_call = it.staff.with_header("idempotency-key", "fourth-delivery")
    _ = simulate(() => same_call.post_call(delivering(1, it.zeller, 1_000)))
    expect same_call.send(delivering(1, it.zeller, 1_000)) == 4
    kill()
    start([])
    expect left_of_blends(it.staff) == [70_000, 0]
  })
}

// ## Canceling

test "canceling puts back just that delivery's grams, though its blend has been used up since" {
  play(() => {
    it = three_sales()
    third = it.staff.send(blending([of_blend(1, 71_000)]))
    before = it.staff.send(Server.releases.preview(third, none))
    it.staff.send(Server.deliveries.cancel(1))
    expect it.staff.send(Server.deliveries.cancel(1)) fails e and e.kind is :not_found
    expect left_of_blends(it.staff) == [10_000, 0, 71_000]
    expect it.staff.send(Server.releases.preview(third, none)) == before

    expect it.urs.send(Server.batches.open(1)).grams == 90_000
    it.staff.send(Server.releases.take_back(1, it.aare))
    expect it.urs.send(Server.batches.open(1)) fails e and e.kind is :not_found

    expect it.staff.send(delivering(third, it.aare, 1)) == 4
    expect take_part(it.staff, 1, 10_000) == "LUZ-1 4445, AMA-1 3333, SOL-1 2222"
  })
}

test "the latest number isn't used again, and a blend with no deliveries left can be deleted" {
  play(() => {
    it = three_sales()
    for number in [3, 2] { it.staff.send(Server.deliveries.cancel(number)) }
    for id in [copy it.aare, copy it.zeller] { it.staff.send(Server.releases.take_back(2, id)) }
    it.staff.send(Server.blends.delete(2))
    kill()
    start([])
    expect left_of_blends(it.staff) == [80_000]
    expect it.staff.send(delivering(1, it.aare, 80_000)) == 4
  })
}

test "two of the staff race to cancel a delivery, and its grams go back once" {
  play(() => {
    it = three_sales()
    simulate(only: [], () => {
      replies = tasks.map_index(2, _ => it.staff.post_call(Server.deliveries.cancel(1)))
      expect replies.map(reply => reply.status() == 404).sorted() == [false, true]
      expect left_of_blends(it.staff) == [81_000, 0]
    })
  })
}

// ## Through the page

test "staff see the latest date first and then the highest number, and filter by buyer"
    with test_tabs {
  play(() => {
    it = three_sales()
    _ = it.staff.send(delivering(1, it.zeller, 40, on: "2026-11-10"))
    _ = it.staff.send(delivering(1, it.aare, 50, on: "2026-11-09"))
    tab = it.staff.open_tab("/")
    tab.click("Deliveries")
    expect tab.texts(css("tbody strong")) == ["D-0003", "D-0002", "D-0004", "D-0001", "D-0005"]
    expect tab.texts(css("tbody td"))[..5]
      == ["D-0003", "Jan 1, 2027", "Zeller (Bern)", "B-0002", "9’500 g"]

    tab.click("Filter by Buyer")
    tab.click(css("label", showing: "Zeller (Bern)"))
    expect tab.texts(css("tbody strong")) == ["D-0003", "D-0004"]
  })
}

test "a blend's page lists its own deliveries, and asks before it cancels one" with test_tabs {
  play(() => {
    tab = three_sales().staff.open_tab("/blends/2")
    expect tab.texts(css("#deliveries tbody strong")) == ["D-0003", "D-0002"]
    expect tab.count(css("#released-to button")) == 0

    tab.click("Cancel D-0003")
    expect tab.is_visible("Cancel D-0003 to Zeller (Bern)?")
    tab.click("Keep it")
    expect tab.texts(css("#left")) == ["0 g of this blend is left."]

    tab.click("Cancel D-0003")
    tab.click("Cancel delivery")
    expect tab.texts(css("#deliveries tbody strong")) == ["D-0002"]
    expect tab.texts(css("#left")) == ["9’500 g of this blend is left."]
    tab.click("Take back from Zeller (Bern)")
    expect tab.texts(css("#released-to a")) == ["Aare"]
  })
}

test "staff record a delivery from its blend's page, and are told what's wrong with one"
    with test_tabs {
  play(() => {
    it = three_sales()
    tab = it.staff.open_tab("/blends/1")
    tab.click("Record a delivery")
    tab.type("To buyer", "Zeller (Bern)")
    for (grams, date, reason) in [
      ("0", "2026-11-02", "Enter a whole number of grams, from 1 to a billion."),
      ("71001", "2026-11-02", "Only 71’000 g of B-0001 is left."),
      ("500", "2026-11-01", "This delivery can't be older than B-0001, which is from 2026-11-02."),
      ("500", "2027-03-02", "That date is still in the future in Zurich."),
      ("500", "0027-01-08", too_early),
    ] {
      tab.type("Grams of cocoa", grams)
      tab.type("Delivered on", date)
      tab.click("Record delivery")
      expect tab.is_visible(reason)
    }

    tab.type("Delivered on", "2026-11-02")
    tab.click("Record delivery")
    expect tab.is_visible("Recorded as D-0004.")
    expect tab.texts(css("#deliveries tbody strong")) == ["D-0001", "D-0004"]
    expect tab.texts(css("#left")) == ["70’500 g of this blend is left."]
    expect tab.texts(css("#released-to a")) == ["Aare", "Zeller"]
  })
}

test "from the list, they choose among the blends that have cocoa left" with test_tabs {
  play(() => {
    it = three_sales()
    _ = it.staff.send(blending([of_blend(1, 1_000)], "Sample"))
    tab = it.staff.open_tab("/deliveries")
    tab.click("Record a delivery")
    expect tab.count(css("option", showing: "B-000")) == 2
    tab.type("From blend", "B-0003 · 1’000 g left · Sample")
    tab.type("Grams of cocoa", "1000")
    tab.click("Record delivery")
    expect left_of_blends(it.staff) == [70_000, 0, 1_000]

    tab.type("To buyer", "Aare (Bern)")
    tab.click("Record delivery")
    expect tab.texts(css("tbody td"))[..5]
      == ["D-0004", "Mar 1, 2027", "Aare (Bern)", "B-0003", "1’000 g"]
  })
}
