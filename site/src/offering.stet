// Making an offer of an item, and showing one that stands.
import avatar { Avatar }
import icons { Icon }
import text_search
import widgets/combobox
import widgets/dialog
import ../../src/board { Card }
import ../../src/offers
import ./badges { Away }
import ./isolated { Isolated }

pub view OfferButton(item: Card) {
  var is_picking = false

  <button class="ghost small" aria-label="Offer {item.title}" on.click={@is_picking = true}>
    <Icon name={icons.forward}/>"Offer"
  </button>
  if @is_picking {
    <OfferPicker item={item} on.close={@is_picking = false}/>
  }
}

pub view OfferPicker(item: Card, on.close) {
  var typed = ""
  live choices = Server.offers.choices()
  live colleagues = (@choices else []).filter(choice => choice.id != item.owner_id)

  <dialog.Dialog aria-label="Offer an item" class="picker" on.close={on.close()}>
    <div class="stack">
      <h2>"Who should take over “" <Isolated text={item.title}/> "”?"</h2>
      <p class="muted">
        "Nothing changes until they accept."
        if item.offer is some(offer) {
          " This replaces the offer to " <Isolated text={offer.to}/> "."
        }
      </p>
      if @choices is not none and @colleagues.is_empty() {
        <p class="empty">"Nobody else has joined yet."</p>
      } else {
        <combobox.Combobox
          aria-label="Find a colleague"
          placeholder="Search by name"
          autofocus
          mode={:always_open}
          text={@typed}
          options={@colleagues.filter(choice => text_search.contains(choice.name, @typed))}
          on.input={@typed = value}
          on.pick={
            await Server.offers.make(item.id, value.id)
            on.close()
          }
        >
          view row(choice) {
            <Avatar name={choice.name}/>
            <span class="choice">
              <span class="title">
                <Isolated text={choice.name}/><Away through={choice.away_through}/>
              </span>
            </span>
          }
        </combobox.Combobox>
      }
      <div class="row"><button class="end" on.click={on.close()}>"Cancel"</button></div>
    </div>
  </dialog.Dialog>
}

// This draws nothing for an item that isn't on offer.
pub view OfferStrip(item: Card) {
  offer = item.offer else return

  <div class="strip offer">
    <Icon name={icons.forward}/>
    <p>
      "Offered to " <b><Isolated text={offer.to}/></b>
      if offer.by_id != item.owner_id { " by " <Isolated text={offer.by}/> }
    </p>
    if offer.may_withdraw {
      <button
        class="ghost small"
        aria-label="Withdraw the offer of {item.title}"
        on.click={await Server.offers.withdraw(item.id, offer.to_id)}
      >
        "Withdraw"
      </button>
    }
  </div>
}
