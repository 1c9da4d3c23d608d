import test_tabs { css }
import server/scenarios { wait }
import ./batches
import ./consent
import ./helpers/accounts { id_of, seated }
import ./helpers/factories { empty_factory, mix_up, small_factory, three_sales }
import ./helpers/records { add_buyer, add_farm, add_lot, approve_buyer, blending, of_lot }
import ./helpers/screens { choosers }
import ./main { play }
import ./people
import ./releases

with scenarios, test_tabs

test "a farmer sees their own lots, and which buyers have their cocoa" {
  play(() => {
    it = small_factory()
    it.staff.send(Server.releases.release(1, it.zeller))
    others_lot = add_lot(it.staff, add_farm(it.staff, "Elsewhere", :togo), "ELS-1", 5)
    it.staff.send(
      Server.releases.release(it.staff.send(blending([of_lot(others_lot, 5)])), it.aare)
    )

    tab = it.rosa.open_tab("/")
    expect tab.texts(css("h1")) == ["Finca Luz"]
    expect tab.texts(css("tbody td"))
      == ["LUZ-1", "Feb 1, 2027", "1’000 g", "400 g", "LUZ-2", "Feb 1, 2027", "300 g", "300 g"]
    expect tab.texts(css("#buyers small"))
      == ["Bern · has your cocoa in 1 batch", "Bern · has your cocoa in 2 batches"]
    expect not tab.received_text().contains("El Sol")
  })
}

test "a farmer shows their name to one buyer and hides it from another" {
  play(() => {
    it = small_factory()
    tab = it.rosa.open_tab("/")
    expect tab.texts(css("#buyers .badge")) == ["Sees your name", "Sees only a pool"]
    tab.click("Show my name to Zeller (Bern)")
    tab.click("Yes, show it")
    tab.set_network(each(:ok, :lost_reply(1), :lost_request(1)))
    tab.click("Hide my name from Aare (Bern)")
    wait(45s)
    expect tab.texts(css("#buyers .badge")) == ["Sees only a pool", "Sees your name"]
    expect tab.texts(css("#history p"))
      == ["Hidden from Aare (Bern)", "Shown to Zeller (Bern)", "Shown to Aare (Bern)"]
    expect it.urs.send(Server.batches.open(2)).farms.is_empty()
  })
}

test "a farmer's story goes to the buyers that they've approved" {
  play(() => {
    it = small_factory()
    tab = it.rosa.open_tab("/")
    tab.type("A few words about your farm", "Shade-grown since 1962.")
    tab.click("Save story")
    expect it.urs.open_tab("/batches/2").texts(css("figure p")) == ["Shade-grown since 1962."]
  })
}

test "a farmer sees who else can choose for the farm, until that account is disabled" {
  play(() => {
    it = small_factory()
    ivo = seated(it.staff, "ivo", :farm(it.luz))
    tab = it.rosa.open_tab("/")
    expect tab.is_visible("Who can choose: Rosa (rosa@example.com), ivo (ivo@example.com).")
    it.staff.send(Server.people.set_disabled(id_of(it.staff, "ivo"), true))
    wait(10s)
    expect tab.is_visible("Who can choose: Rosa (rosa@example.com).")
    expect ivo.send(Server.consent.withdraw(it.aare)) fails e and e.kind is :signed_out
  })
}

test "a farm's record says which of two buyers with one name each choice was about" {
  play(() => {
    it = small_factory()
    approve_buyer(it.rosa, add_buyer(it.staff, "Aare", "Zug"))
    it.rosa.send(Server.consent.withdraw(it.aare))
    expect it.rosa.open_tab("/").texts(css("#history p"))
      == ["Hidden from Aare (Bern)", "Shown to Aare (Zug)", "Shown to Aare (Bern)"]
  })
}

test "a farm's page tells two people with one name apart, even once one is disabled" {
  play(() => {
    it = mix_up()
    other = seated(it.staff, "other", :farm(it.luz), called: "Rosa")
    other.send(Server.consent.withdraw(it.aare))
    tab = it.rosa.open_tab("/")
    expect tab.is_visible("Who can choose: Rosa (rosa@example.com), Rosa (other@example.com).")
    expect choosers(tab) == ["Rosa (other@example.com)", "Rosa (rosa@example.com)"]

    it.staff.send(Server.people.set_disabled(id_of(it.staff, "other"), true))
    wait(3s)
    expect tab.is_visible("Who can choose: Rosa (rosa@example.com).")
    expect choosers(tab) == ["Rosa (other@example.com)", "Rosa (rosa@example.com)"]

    for i, outsider in [it.kofi, it.urs, it.zoe] {
      theirs = outsider.open_tab("/", browser: "outsider {i}")
      for screen in ["/my-farm", "/batches", "/batches/2", "/people"] {
        theirs.visit(screen)
        for secret in ["rosa@", "other@"] { expect not theirs.received_text().contains(secret) }
      }
    }
  })
}

test "a farmer sees where an invitation went, before it's accepted" {
  play(() => {
    it = mix_up()
    it.staff.send(Server.people.invite_to(:farm(it.luz), "Ines", "stranger@example.com"))
    tab = it.rosa.open_tab("/")
    expect tab.is_visible("Who can choose: Rosa (rosa@example.com), Ines (stranger@example.com).")
  })
}

test "a farmer sees how much of their own cocoa each buyer was delivered, approved or not" {
  play(() => {
    it = three_sales()
    tab = it.rosa.open_tab("/")
    expect tab.texts(css("#buyers strong")) == ["Aare", "Zeller"]
    expect tab.texts(css("#buyers .delivered"))
      == ["6’445 g of your cocoa delivered", "2’000 g of your cocoa delivered"]
    expect it.kofi.send(Server.consent.offered()).map(buyer => buyer.delivered_grams)
      == [4_833, 1_500]
  })
}

test "past eight buyers there's a search, and past eight choices the older ones are put away" {
  play(() => {
    it = empty_factory()
    approve_buyer(it.rosa, it.zeller)
    for n in 3..=8 { approve_buyer(it.rosa, add_buyer(it.staff, "Buyer {n}")) }
    tab = it.rosa.open_tab("/")
    eight = tab.texts(css("#history p"))
    expect eight.size == 8 and eight.last() == "Shown to Aare (Bern)"
    expect not tab.is_visible("Find a buyer") and not tab.is_visible("Show older choices")

    approve_buyer(it.rosa, add_buyer(it.staff, "Buyer 9", "Zug"))
    wait(10s)
    tab.type("Find a buyer", "zug")
    expect tab.texts(css("#buyers strong")) == ["Buyer 9"]

    nine = [Text("Shown to Buyer 9 (Zug)")] + eight
    expect tab.texts(css("#history p")) == nine[..8]
    tab.click("Show older choices")
    expect tab.texts(css("#history p")) == nine
  })
}

test "a story has up to 600 characters, however many bytes they take" {
  play(() => {
    rosa = empty_factory().rosa
    tab = rosa.open_tab("/")
    tab.type("A few words about your farm", "é".repeat(601))
    tab.click("Save story")
    expect tab.is_visible("Keep your story to 600 characters.")
    expect rosa.send(Server.my_farm.overview()).story == ""

    tab.type("A few words about your farm", "é".repeat(600))
    tab.click("Save story")
    expect rosa.send(Server.my_farm.overview()).story == "é".repeat(600)
  })
}
