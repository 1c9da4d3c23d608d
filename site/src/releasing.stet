// The parts of a blend's screen where staff preview it as a buyer, and release it.
import icons { Icon }
import router
import widgets/toasts
import ../../src/buyers { ListedBuyer }
import ../../src/releases
import ./full_names { buyer_name }

// A blend is released from its preview, so that staff have seen what the buyer will.
pub view PreviewBar(number: Int, all_buyers: [ListedBuyer], shown_id: Text?, recipients: [Text]) {
  fn show_as(id: Str) {
    if id.is_empty() {
      router.replace("/blends/{number}")
    } else {
      router.replace("/blends/{number}?buyer={id}")
    }
  }

  <div class="preview-bar screen-only" class.previewing={shown_id is not none}>
    <label>
      <Icon name={icons.eye}/>
      "View as"
      <select value={shown_id else ""} on.change={show_as(value)}>
        <option value="">"Staff"</option>
        for buyer in all_buyers {
          <option value={buyer.id}>{buyer_name(buyer.details)}</option>
        }
      </select>
    </label>
    if all_buyers.first_where(it => it.id == shown_id) is some(buyer) {
      name = buyer_name(buyer.details)
      if recipients.has(buyer.id) {
        <p role="status">"This is what {name} sees."</p>
      } else {
        <p role="status">"{name} can't open this yet."</p>
        <button
          class="primary"
          on.click={
            await Server.releases.release(number, buyer.id)
            toasts.show("Released to {name}.", kind: :success)
          }
        >
          "Release to {name}"
        </button>
      }
    } else {
      <p role="status">
        "Every farm is named here. Choose a buyer to preview or release this blend."
      </p>
    }
  </div>
}

pub view Recipients(number: Int, recipients: [ListedBuyer], delivered_to: [Text]) {
  <section id="released-to">
    <h2>"Released to"</h2>
    if recipients.is_empty() { <p class="muted">"No buyer yet."</p> }
    <ul class="list">
      for buyer in recipients {
        <li>
          <div>
            <a href="/blends/{number}?buyer={buyer.id}">{buyer.details.name}</a>
            <small>{buyer.details.town}</small>
          </div>
          if delivered_to.has(buyer.id) {
            <span class="badge">"Has a delivery"</span>
          } else {
            <button
              class="ghost small"
              aria-label="Take back from {buyer_name(buyer.details)}"
              on.click={await Server.releases.take_back(number, buyer.id)}
            >
              "Take back"
            </button>
          }
        </li>
      }
    </ul>
  </section>
}
