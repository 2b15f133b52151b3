// A message goes with the hunt that it's about.
import test_tabs { BrowserTab, css, wait }
import ./helpers { Player, messages, small_window }
import ./rules/cell { Cell }

with test_tabs

const challenge = "Challenge a friend to this school"

// While it's stalled, the page goes on waiting for its answer.
shared type RefusingCopier { is_stalled: Bool = false }

RefusingCopier is Copier {
  fn write(self, _text: Str) -> Copier.write {
    if @is_stalled { :timed_out } else { :refused }
  }
}

fn lost_in_the_drop_off() -> BrowserTab {
  player = Player(:level(3), seed: 0, window: small_window)
  player.play([:call, :call, :call])
  player.tab
}

test "starting over closes the message that the hunt is as it was left" {
  set_time_limit(120s)
  player = Player(:level(5), seed: 0)
  player.play([:blow(Cell(5, 2))])
  player.tab.reload()
  expect messages(player.tab) == ["Your hunt in The Narrows is as you left it."]
  player.tab.click("Start over")
  expect messages(player.tab).is_empty()
}

test "a message shows only its words and its ×, even to someone who's using the keys" {
  set_time_limit(120s)
  tab = lost_in_the_drop_off()
  tab.press_in(challenge, "enter")
  expect tab.texts(css(".toast")) == ["The link is copied. ×"]
  expect tab.texts(css(".toast button")) == ["×"]
}

test "the message that a hunt is as it was left covers no button" {
  set_time_limit(180s)
  player = Player(:level(9), seed: 0, window: each((1280, 800), (375, 700), (700, 380)))
  player.play([:call])
  player.tab.reload()
  wait(1s)
  message = player.tab.bounding_box(css(".toast"))
  buttons = player.tab.bounding_boxes(css("header button, .panel button"))
  expect not buttons.any(button => button.overlaps(message))
}

test "hunting again closes the message that the link is copied" {
  set_time_limit(120s)
  tab = lost_in_the_drop_off()
  tab.click(challenge)
  expect messages(tab) == ["The link is copied."]
  tab.click("Hunt again")
  expect messages(tab).is_empty()
}

test "a link that wasn't copied stays until it's closed, or a hunt starts"
    with Copier = RefusingCopier {} {
  set_time_limit(120s)
  tab = lost_in_the_drop_off()
  tab.click(challenge)
  wait(30s)
  expect messages(tab) is [message]
    and message.starts_with("Send them this link: http")
    and message.ends_with("/?level=3&seed=0")
  tab.click(each("Dismiss", "Hunt again"))
  expect messages(tab).is_empty()
}

test "however a hunt is started, no message about the last is left, or comes later"
    with Copier = RefusingCopier {} {
  set_time_limit(300s)
  clicks: List<Text> = each(
    ["Hunt again"],
    ["Next hunt"],
    ["Hunts", "The Narrows, 0 stars"],
    ["Hunts", css(".today")],
    ["Hunts", "Any sea"],
  )

  // One message is passing, one is lasting, and a third is waiting for the clipboard.
  player = Player(:level(1), seed: 1, window: small_window)
  tab = player.tab
  player.corner_in_the_north()
  tab.reload()
  player.play([:lunge(Cell(3, 0))])
  tab.click(challenge)
  Copier.is_stalled = true
  tab.click(challenge)
  expect messages(tab).size == 2

  for target in clicks { tab.press_in(target, "enter") }
  expect player.reads(".breath span")[1].starts_with("0 taken") and messages(tab).is_empty()
  Copier.is_stalled = false
  wait(2s)
  expect messages(tab).is_empty()
}
