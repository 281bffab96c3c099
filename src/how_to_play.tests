// What "How to play" tells a visitor and a player.
import test_tabs { open_tab }
import server/scenarios
import ./account { joined }
import ./main { play }

test "the rules are there for a visitor, and a press away for a player" with scenarios, test_tabs {
  play(() => {
    expect open_tab("/", browser: "phone").is_visible("Hit the bump")
    tab = joined("ann").open_tab("/account")
    tab.click("How to play")
    expect tab.is_visible("Hit the bump")
    tab.click("Got it")
    expect not tab.is_visible("Hit the bump")
  })
}

test "how to play explains naps and the pace" with scenarios, test_tabs {
  play(() => {
    screen = open_tab("/").screen()
    for words in ["take a nap", "stand-in", "waits 3 minutes", "Slow one 24 hours", "carry on"] {
      expect screen.contains(words)
    }
  })
}

test "how to play mentions progress" with scenarios, test_tabs {
  play(() => {
    expect open_tab("/").screen().contains("how far along each person's guess sheet is")
  })
}

test "how to play gives the rule on calling off" with scenarios, test_tabs {
  play(() => {
    (visitor, player) = (open_tab("/"), joined("ann").open_tab("/account"))
    player.click("How to play")
    for words in [
      "until its first turn",
      "other players are robots",
      "stood still for 24 hours",
      "unless they're napping or it's waiting for them",
    ] {
      expect visitor.screen().contains(words) and player.screen().contains(words)
    }
  })
}
