// How an account's name is shown, on a trip and outside one.
import test_tabs { BrowserTab, css }
import server/scenarios { TestClient }
import ./account { joined, joined_as, signed_in }
import ./boarding
import ./main { play }
import ./parties { Party }
import ./trips

fn planned_by(host: TestClient) -> Party {
  Party { id: host.send(Server.trips.plan("The seaside")), players: [host] }
}

// Each name in People is drawn in a box of its own, which no address shares.
fn expect_addresses_set_apart(people: BrowserTab) {
  names = people.bounding_boxes(css(".person-name"))
  for address in people.bounding_boxes(css(".person-email")) {
    expect not names.any(name => name.overlaps(address))
  }

  for part in ["html", ".list"] { expect not people.overflows_horizontally(css(part)) }
}

test "People shows each account's real address, apart from its name" with scenarios, test_tabs {
  width = each(1280, 390)
  play(() => {
    _ = joined_as("Ed Smith \u{202e}", "moc.elpmaxe@htims.de")
    _ = joined_as("Ed Smith", "ed.smith@example.com")
    _ = joined_as("Ed Smith (ed.smith@example.com)", "mal@example.com")
    people = signed_in("admin").open_tab("/people")
    people.resize(width, 800)

    expect not people.screen().contains("\u{202e}")
    expect people.texts(css(".person-email"))
      == ["admin@example.com", "moc.elpmaxe@htims.de", "ed.smith@example.com", "mal@example.com"]
    expect people.texts(css(".person-name"))
      == ["Admin", "Ed Smith", "Ed Smith", "Ed Smith (ed.smith@example.com)"]
    expect_addresses_set_apart(people)
  })
}

test "an invitation and People tidy a name as a trip does" with scenarios, test_tabs {
  (name, shown) = each(("\u{ad}", "Player"), ("\u{202e}Ann", "Ann"))
  play(() => {
    party = planned_by(joined_as(name, "host@example.com"))
    expect joined("bo").open_tab("/join/{party.code()}").is_visible("A road trip with {shown}")
    people = signed_in("admin").open_tab("/people")
    expect people.texts(css(".person-name")) == ["Admin", shown, "bo"]
  })
}
