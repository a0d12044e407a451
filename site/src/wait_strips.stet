// The lines under an item that say what it's waiting for, and what it no longer has to.
import icons { Icon }
import widgets/relative_time { RelativeTime }
import ../../src/board { Card }
import ../../src/news { EndingNews, HandoverNews }
import ../../src/waits
import ./badges { WaitingFor }
import ./isolated { Isolated }

pub view Need(item: Card, needed: Card) {
  <div class="strip need">
    <Icon name={icons.hourglass}/>
    <p><WaitingFor needed={needed}/></p>
    <button
      class="ghost icon small"
      aria-label="Stop {item.title} waiting for {needed.title}"
      on.click={await Server.waits.remove(item.id, needed.id)}
    >
      <Icon name={icons.x}/>
    </button>
  </div>
}

pub view RewordingStrip(item: Card, needed: Card, was: Str) {
  <div class="strip rewording">
    <Icon name={icons.pencil}/>
    <p>"Reworded. It was “" <Isolated text={was}/> "”."</p>
    <button
      class="ghost icon small"
      aria-label="Dismiss the rewording of {needed.title} for {item.title}"
      on.click={await Server.waits.dismiss_rewording(item.id, needed.id, needed.title)}
    >
      <Icon name={icons.x}/>
    </button>
  </div>
}

pub view HandoverStrip(item: Card, passed: HandoverNews) {
  <div class="strip handover">
    <Icon name={icons.forward}/>
    <p>
      "“"
      <Isolated text={passed.title}/>
      "” passed from "
      <b><Isolated text={passed.from}/></b>
      " to "
      <b><Isolated text={passed.to}/></b> " "
      <RelativeTime at={passed.at} is_past={true}/>
    </p>
    <button
      class="ghost icon small"
      aria-label="Dismiss the handover of {passed.title} to {passed.to} for {item.title}"
      on.click={await Server.waits.dismiss_handover(item.id, passed.needed_id, passed.number)}
    >
      <Icon name={icons.x}/>
    </button>
  </div>
}

view Wordings(news: EndingNews) {
  "“" <Isolated text={news.title}/> "”"
  if news.was is some(was) { " (it was “" <Isolated text={was}/> "”)" }
}

pub view NewsStrip(news: EndingNews) {
  live is_good = news.ending?.outcome == :finished

  <div class="strip news" class.good={@is_good}>
    <Icon name={if @is_good { icons.check } else { icons.info }}/>
    <p>
      if news.ending is some(ending) and ending.is_by_disabling {
        <Wordings news={news}/>
        " was dropped because "
        <b><Isolated text={news.owner}/></b>
        "'s account was disabled "
        <RelativeTime at={ending.at} is_past={true}/>
      } else if news.ending is some(ending) {
        <b><Isolated text={news.owner}/></b>
        " {ending.outcome.name} "
        <Wordings news={news}/> " "
        <RelativeTime at={ending.at} is_past={true}/>
      } else if news.is_own {
        <Wordings news={news}/> " is open again, on your own list."
      } else {
        // Whoever has it now may not be the one who reopened it.
        if news.has_changed_hands {
          <Wordings news={news}/>
          " is open again, and "
          <b><Isolated text={news.owner}/></b>
          " has it. "
        } else {
          <b><Isolated text={news.owner}/></b> " has reopened " <Wordings news={news}/> ". "
        }
        <button
          class="link"
          aria-label="Wait again for {news.title}"
          on.click={await Server.waits.add(news.item_id, news.needed_id)}
        >
          "Wait again"
        </button>
      }
    </p>
    <button
      class="ghost icon small"
      aria-label="Dismiss the news of {news.title}"
      on.click={await Server.waits.dismiss_notice(news.item_id, news.needed_id)}
    >
      <Icon name={icons.x}/>
    </button>
  </div>
}
