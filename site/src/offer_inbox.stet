// The offers that you have to answer, and the answers to yours.
import icons
import locale
import widgets/relative_time { RelativeTime }
import /share/bidi
import ../../src/inbox { Answered, Incoming }
import ../../src/offers
import ./badges { Away, Facts, WaitingFor }
import ./isolated { Isolated }
import ./strip { Strip }

pub view OfferInbox(offers: [Incoming], answers: [Answered]) {
  for answer in answers { <AnswerStrip answer={answer}/> }
  if not offers.is_empty() {
    <h2>"Offered to you"</h2>
    <ul class="incoming">
      for offer in offers key offer.item.card.id { <IncomingRow offer={offer}/> }
    </ul>
  }
}

view IncomingRow(offer: Incoming) {
  live card = offer.item.card

  <li class="card" tabindex="-1">
    <p class="title"><Isolated text={@card.title}/></p>
    <small class="muted from">
      "From " <Isolated text={@card.owner}/><Away through={@card.away_through}/>
    </small>
    if @card.offer is some(made) and made.by_id != @card.owner_id {
      <small class="muted from">"Offered by " <Isolated text={made.by}/></small>
    }
    <Facts item={offer.item} counts_held_up={false}/>
    if not offer.held_up.is_empty() {
      <p class="note held-up">
        "Holds up {locale.list(offer.held_up.map(name => bidi.isolate(name)))}"
      </p>
    }
    for needed in offer.item.needs { <p class="note need"><WaitingFor needed={needed}/></p> }
    <div class="row">
      <button
        aria-label="Accept {@card.title}"
        on.click={await Server.offers.accept(offer.item.card.id, offer.item.card.title)}
      >
        "Accept"
      </button>
      <button
        class="ghost"
        aria-label="Decline {@card.title}"
        on.click={await Server.offers.decline(offer.item.card.id, offer.item.card.title)}
      >
        "Decline"
      </button>
    </div>
  </li>
}

view AnswerStrip(answer: Answered) {
  <Strip
    kind="answer"
    icon={if answer.is_accepted { icons.check } else { icons.info }}
    is_good={answer.is_accepted}
    aria-label="Dismiss {answer.colleague}'s answer about {answer.title}"
    on.click={await Server.offers.dismiss_answer(answer.id)}
  >
    <b><Isolated text={answer.colleague}/></b>
    if answer.is_accepted { " accepted " } else { " declined " }
    if answer.owner is some(owner) { <Isolated text={owner}/> "'s " }
    "“" <Isolated text={answer.title}/> "” " <RelativeTime at={answer.at} is_past={true}/>
  </Strip>
}
