// The colleagues who are held up, each with the chains that explain why.
import avatar { Avatar }
import ../../src/chains { Chain, Waiter }
import ./badges { OwnerAway }
import ./clock
import ./isolated { Isolated }

pub view WaiterList(waiters: [Waiter]) {
  <ul class="items waiters">
    for waiter in waiters {
      <li class="item">
        <Avatar name={waiter.name}/>
        <div class="body">
          <p class="title"><Isolated text={waiter.name}/></p>
          for chain in waiter.chains key chain.last.id { <ChainSteps chain={chain}/> }
        </div>
      </li>
    }
  </ul>
}

// In the largest unit that has fully passed. A device's clock may be behind the server's.
fn in_words(length: Duration) -> Text {
  minutes = length.ms() / 60_000
  if minutes < 1 { return "under a minute" }
  if minutes < 60 { return minutes.with_noun("minute", "minutes") }
  hours = minutes / 60
  if hours < 24 { hours.with_noun("hour", "hours") } else { (hours / 24).with_noun("day", "days") }
}

view ChainSteps(chain: Chain) {
  <div class="chain">
    <small class="muted">
      if chain.between.is_empty() { "Directly" } else { "Down a chain" }
      ", for {in_words(clock.now - chain.since)}"
    </small>
    <ol>
      <li><Isolated text={chain.first.title}/></li>
      for card in chain.between {
        <li>
          <span class="muted">"waits for " <Isolated text={card.owner}/> ": "</span>
          <Isolated text={card.title}/>
          <OwnerAway card={card}/>
        </li>
      }
      <li><span class="muted">"waits for "</span><b><Isolated text={chain.last.title}/></b></li>
    </ol>
  </div>
}
