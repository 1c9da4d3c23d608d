// Where a farmer chooses who sees their farm's name.
import calls
import icons { Icon }
import locale
import text_search
import widgets/dialog
import ../../share/weights { in_grams }
import ../../src/consent { OfferedBuyer, PastChoice }
import ./full_names { buyer_name }

const short_list = 8

pub view BuyerChoices(offered: [OfferedBuyer]) {
  var search = ""
  live found =
    offered.filter(it => text_search.contains("{it.details.name} {it.details.town}", @search))

  if offered.size > short_list {
    <input type="search" aria-label="Find a buyer" placeholder="Find a buyer" value={edit @search}/>
  }
  if @found.is_empty() { <p class="empty">"There are no buyers to show."</p> }
  <ul id="buyers" class="list">
    for buyer in @found { <BuyerRow buyer={buyer}/> }
  </ul>
}

// Showing a name asks first, since it can't be unseen. Hiding one doesn't.
view BuyerRow(buyer: OfferedBuyer) {
  live name = buyer_name(buyer.details)
  live decision = calls.deciding_on(buyer.details)

  <li class="buyer">
    <div>
      <strong>{buyer.details.name}</strong>
      <small>
        "{buyer.details.town} · "
        if buyer.batch_count == 0 {
          "has none of your cocoa"
        } else {
          "has your cocoa in {buyer.batch_count.with_noun("batch", "batches")}"
        }
      </small>
      <p class="delivered">"{in_grams(buyer.delivered_grams)} of your cocoa delivered"</p>
    </div>
    if buyer.is_approved {
      <span class="badge success"><Icon name={icons.eye}/>"Sees your name"</span>
      <button
        aria-label="Hide my name from {@name}"
        on.click={await Server.consent.withdraw(buyer.id)}
      >
        "Hide my name"
      </button>
    } else {
      <span class="badge"><Icon name={icons.eye_off}/>"Sees only a pool"</span>
      <button
        aria-label="Show my name to {@name}"
        on.click={
          detail = "They'll see your farm's name, region, story and lot labels in all their batches and statements, old and new. You can hide these again, but they may remember what they saw."
          if await dialog.confirm("Show your farm to {@name}?", detail, accept: "Yes, show it") {
            await Server.consent.approve(buyer.id, @decision.seen)
          }
        }
      >
        "Show my name"
      </button>
    }
  </li>
}

pub view ChoiceHistory(choices: [PastChoice]) {
  var shows_all = false
  live count = if @shows_all { choices.size } else { min(choices.size, short_list) }

  if choices.is_empty() { <p class="muted">"None yet, so no buyer sees your name."</p> }
  <ul id="history" class="list">
    for choice in choices[..@count] {
      <li>
        <div>
          <p>
            if choice.is_approved {
              "Shown to {choice.buyer}"
            } else {
              "Hidden from {choice.buyer}"
            }
          </p>
          <small class="made-by">"{choice.made_by} · {locale.date_time(choice.made_at)}"</small>
        </div>
      </li>
    }
  </ul>
  if @count < choices.size {
    <button class="link" on.click={@shows_all = true}>"Show older choices"</button>
  }
}
