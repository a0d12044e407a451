// The colleagues who are held up, each with the chains that explain why.
import avatar { Avatar }
import widgets/relative_time { RelativeTime }
import ../../src/chains { Chain, Waiter }

pub view WaiterList(waiters: [Waiter]) {
  <ul class="items waiters">
    for waiter in waiters {
      <li class="item">
        <Avatar name={waiter.name}/>
        <div class="body">
          <p class="title">{waiter.name}</p>
          for chain in waiter.chains key chain.last.id { <ChainSteps chain={chain}/> }
        </div>
      </li>
    }
  </ul>
}

view ChainSteps(chain: Chain) {
  <div class="chain">
    <small class="muted">
      if chain.between.is_empty() { "Directly" } else { "Down a chain" }
      ", as of " <RelativeTime at={chain.since} is_past={true}/>
    </small>
    <ol>
      <li>{chain.first.title}</li>
      for card in chain.between {
        <li><span class="muted">"waits for {card.owner}: "</span>{card.title}</li>
      }
      <li><span class="muted">"waits for "</span><b>{chain.last.title}</b></li>
    </ol>
  </div>
}
