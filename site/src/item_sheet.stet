// One item of the diagram in full, with what it's waiting for and whom it holds up.
import icons { Icon }
import widgets/dialog
import ../../src/listing { OpenItem }
import ../../src/overview
import ./badges { Away, Facts, WaitingFor }
import ./isolated { Isolated }
import ./waiter_list { WaiterList }

pub view ItemSheet(item: OpenItem, on.close) {
  live held_up = Server.overview.waiters_on(item.card.id)

  <dialog.Sheet side={:right} aria-label={item.card.title} on.close={on.close()}>
    <div class="stack">
      <div class="who">
        <div>
          <h2><Isolated text={item.card.title}/></h2>
          <small class="muted">
            <Isolated text={item.card.owner}/><Away through={item.card.away_through}/>
          </small>
        </div>
        <button class="ghost icon" aria-label="Close" on.click={on.close()}>
          <Icon name={icons.x}/>
        </button>
      </div>
      <Facts item={item}/>
      for needed in item.needs {
        <p class="note need"><WaitingFor needed={needed}/></p>
      }
      if @held_up is some(waiters) { <WaiterList waiters={waiters}/> }
    </div>
  </dialog.Sheet>
}
