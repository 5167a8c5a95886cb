// Nothing that a player makes of a round is lost, unless they agree to give it up.
import test_tabs { BrowserTab, css }
import ./playing { ask, look, open_sample, place, press_square, settle }

with test_tabs

type Work = question | peek | placement | cross | call

fn do_work(tab: BrowserTab, work: Work) {
  match work {
    :question => ask(tab, "Ben", "where Ada is")
    :peek => look(tab, "up the oak")
    :placement => press_square(tab, "cleo-oak")
    :cross => {
      tab.click("Cross out")
      press_square(tab, "cleo-oak")
      tab.click("Place")
    }
    :call => {
      place(tab, ["ada-shed", "cleo-oak", "elsie-tent"])
      tab.click("Call them out!")
      tab.click("Take the chance")
    }
  }
}

// The ways of leaving a round and coming back to it, with some play elsewhere in between.
type Outing = reload | other_round | broken_link | bare_address | other_tab

fn go_on(tab: BrowserTab, outing: Outing) {
  match outing {
    :reload => tab.reload()
    :other_round => {
      tab.visit("/?round=noon-3")
      tab.click("Helper")
      ask(tab, "Ben", "where Ada is")
      tab.back()
    }
    :broken_link => {
      tab.visit("/?round=noon-2.")
      tab.visit("/?round=noon-2")
    }
    :bare_address => tab.visit("/")
    :other_tab => {
      other = open_sample()
      other.click("Helper")
      ask(other, "Ada", "where Ben is")
      tab.reload()
    }
  }
}

test "a round looks just as it was left, wherever the player has been" {
  set_time_limit(120s)
  work = each(Work.all)
  tab = open_sample()
  tab.click("Helper")
  do_work(tab, work)
  left = tab.screen()
  for outing in Outing.all {
    go_on(tab, outing)
    expect tab.screen() == left
  }
}

test "no button replaces an unfinished round without asking, unless nothing has been done in it" {
  set_time_limit(120s)
  work = each(Work.question, :peek, :placement, :cross)
  tab = open_sample()
  tab.click("New round")
  expect tab.address() != "/?round=noon-2"

  tab.visit("/?round=noon-2")
  do_work(tab, work)
  left = tab.screen()
  for button in ["New round", "Noon, 0 stars", "Dusk, 0 stars"] {
    tab.click(button)
    expect tab.is_visible("Give up this round?")
    tab.click("Keep playing")
    expect tab.screen() == left
  }
}
