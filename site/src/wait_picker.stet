// A dialog in which to find the colleague's item that one of your own is waiting for.
import avatar { Avatar }
import text_search
import widgets/combobox
import widgets/dialog
import ../../src/board { Card }
import ../../src/listing { OpenItem }
import ../../src/waits
import ./badges { Away }
import ./isolated { Isolated }

const max_offered = 50

// Each word may be in the title or in the owner's name, as in "ann api".
fn is_match(card: Card, typed: Str) -> Bool {
  typed.words().all(word => text_search.contains("{card.owner} {card.title}", word))
}

pub view WaitPicker(item: OpenItem, on.close) {
  var typed = ""
  live choices = Server.waits.choices()
  live unchosen = (@choices else []).filter(card => not item.needs.any(need => need.id == card.id))
  live found = @unchosen.filter(card => is_match(card, @typed))

  <dialog.Dialog aria-label="Add a wait" class="picker" on.close={on.close()}>
    <div class="stack">
      <h2>"What is “" <Isolated text={item.card.title}/> "” waiting for?"</h2>
      if @choices is not none and @unchosen.is_empty() {
        <p class="empty">
          "Your colleagues have no other open items. Ask them to add the one that you need."
        </p>
      } else {
        <combobox.Combobox
          aria-label="Find a colleague's item"
          placeholder="Search by colleague or item"
          autofocus
          mode={:always_open}
          text={@typed}
          options={@found[..min(@found.size, max_offered)]}
          on.input={@typed = value}
          on.pick={
            await Server.waits.add(item.card.id, value.id)
            on.close()
          }
        >
          view row(card) {
            <Avatar name={card.owner}/>
            <span class="choice">
              <span class="title"><Isolated text={card.title}/></span>
              <small class="muted">
                <Isolated text={card.owner}/><Away through={card.away_through}/>
              </small>
            </span>
          }
        </combobox.Combobox>
      }
      <div class="row">
        if @found.size > max_offered {
          <small class="muted">"Type to search the other {@found.size - max_offered}."</small>
        }
        <button class="end" on.click={on.close()}>"Cancel"</button>
      </div>
    </div>
  </dialog.Dialog>
}
