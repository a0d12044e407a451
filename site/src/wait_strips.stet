// The lines under an item that say what it's waiting for, and give the news of that.
import icons
import widgets/relative_time { RelativeTime }
import ../../src/board { Card }
import ../../src/news { Ending, EndingNews, HandoverNews }
import ../../src/waits
import ./badges { WaitingFor }
import ./isolated { Isolated }
import ./strip { Strip }

pub view NeedStrip(item: Card, needed: Card) {
  <Strip
    kind="need"
    icon={icons.hourglass}
    aria-label="Stop {item.title} waiting for {needed.title}"
    on.click={await Server.waits.remove(item.id, needed.id)}
  >
    <WaitingFor needed={needed}/>
  </Strip>
}

pub view RewordingStrip(item: Card, needed: Card, was: Str) {
  <Strip
    kind="rewording"
    icon={icons.pencil}
    aria-label="Dismiss the rewording of {needed.title} for {item.title}"
    on.click={await Server.waits.dismiss_rewording(item.id, needed.id, needed.title)}
  >
    "Reworded. It was “" <Isolated text={was}/> "”."
  </Strip>
}

pub view HandoverStrip(item: Card, news: HandoverNews) {
  <Strip
    kind="handover"
    icon={icons.forward}
    aria-label="Dismiss the handover of {news.title} to {news.to} for {item.title}"
    on.click={await Server.waits.dismiss_handover(item.id, news.needed_id, news.number)}
  >
    "“"
    <Isolated text={news.title}/>
    "” passed from "
    <b><Isolated text={news.from}/></b>
    " to "
    <b><Isolated text={news.to}/></b> " "
    <RelativeTime at={news.at} is_past={true}/>
  </Strip>
}

pub view EndingStrip(news: EndingNews) {
  live is_good = news.ending?.outcome == :finished

  <Strip
    kind="ending"
    icon={if @is_good { icons.check } else { icons.info }}
    is_good={@is_good}
    aria-label="Dismiss the news of {news.title}"
    on.click={await Server.waits.dismiss_notice(news.item_id, news.needed_id)}
  >
    match news.ending {
      some(ending) => <Ended news={news} ending={ending}/>
      none if news.is_own => {
        <Wordings news={news}/> " is open again, on your own list."
      }
      none => <Reopened news={news}/>
    }
  </Strip>
}

view Ended(news: EndingNews, ending: Ending) {
  if ending.is_by_disabling {
    <Wordings news={news}/> " was dropped because " <Owner news={news}/> "'s account was disabled "
  } else {
    <Owner news={news}/> " {ending.outcome.name} " <Wordings news={news}/> " "
  }
  <RelativeTime at={ending.at} is_past={true}/>
}

view Reopened(news: EndingNews) {
  // Whoever has it now may not be the one who reopened it.
  if news.has_changed_hands {
    <Wordings news={news}/> " is open again, and " <Owner news={news}/> " has it. "
  } else {
    <Owner news={news}/> " has reopened " <Wordings news={news}/> ". "
  }
  <button
    class="link"
    aria-label="Wait again for {news.title}"
    on.click={await Server.waits.add(news.item_id, news.needed_id)}
  >
    "Wait again"
  </button>
}

view Owner(news: EndingNews) { <b><Isolated text={news.owner}/></b> }

view Wordings(news: EndingNews) {
  "“" <Isolated text={news.title}/> "”"
  if news.was is some(was) { " (it was “" <Isolated text={was}/> "”)" }
}
