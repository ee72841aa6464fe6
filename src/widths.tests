// From 360 pixels up, the totals and the notes can be read without scrolling sideways.
import test_tabs { BrowserTab, css }
import server/scenarios
import ../share/clock { times }
import ./main { play }
import ./payments
import ./runs { RunDetails }
import ./state { MachineName, Note, UserName }
import ./helpers/accounts { id_of }
import ./helpers/actions { add_machine, change_name, change_run, log_time, reopen_run, settle_run }
import ./helpers/makerspace { Floor, shop_floor, workshop }
import ./helpers/screens { column }

// Whether each match lies between the window's sides, and all that it holds is inside it.
fn fits(tab: BrowserTab, selector: Str, width: Int) -> Bool {
  tab.bounding_boxes(css(selector)).all(box => 0.0 <= box.x and box.x + box.width <= F64(width))
    and not tab.overflows_horizontally(css(selector))
}

test "a bill's totals and a long link in the note fit a phone and a tablet"
    with scenarios, test_tabs {
  play(() => {
    shop = workshop()
    note: Note =
      "Receipt: https://example.com/receipts/1a2B3c4D5e6F7g8H9i0JkLmNoPqRsTuVwXyZ0123456789/view"
    change_run(shop.sade, shop.run, run => { run.note = note })
    tab = shop.ada.open_tab("/runs/{shop.run}")
    for width in [360, 768, 780, 800, 820, 1_280] {
      tab.resize(width, 800)
      expect column(tab, ".charges", 5) == ["₦5,357", "₦3,642", "₦3,001", "₦12,000"]
      expect tab.texts(css("q")) == [note]
      for selector in ["html", "q", ".charges", ".charges strong"] {
        expect fits(tab, selector, width)
      }
    }
  })
}

// Gives everything the widest text and the largest amount that it can have, and returns the run.
fn fill_with_the_widest(floor: Floor) -> Text {
  for (member, letter) in [(copy floor.sade, "M"), (copy floor.ada, "W")] {
    _ = change_name(member, UserName.of(letter.repeat(100)) else panic("that's a name"))
  }

  machine = MachineName.of("W".repeat(60)) else panic("that's a name")
  note = Note.of("W".repeat(200)) else panic("that's a note")
  all_day = times("2027-02-24", "00:00", "23:59")
  _ = log_time(floor.ada, add_machine(floor.sade, machine, 100_000), all_day)
  details = RunDetails { times: all_day, fuel_cost: 10_000_000, idling_percent: 50, note }
  run = floor.sade.send(Server.runs.record(details))
  settle_run(floor.sade, run)
  reopen_run(floor.sade, run)
  settle_run(floor.sade, run)
  _ = floor.sade.send(Server.payments.record(id_of(floor.ada), 10_000_000, note))
  run
}

// The side bar appears just above 768, which leaves the least room.
const widths = [
  360, 400, 480, 560, 639, 640, 700, 768, 769, 800, 860, 920, 980, 1_024, 1_100, 1_280,
]

test "the widest records that are allowed fit every width, on each screen that has amounts"
    with scenarios, test_tabs {
  set_time_limit(2m)
  play(() => {
    floor = shop_floor()
    run = fill_with_the_widest(floor)
    for address in ["/runs/{run}", "/runs", "/balances", "/balances/{id_of(floor.ada)}"] {
      tab = floor.sade.open_tab(address)
      for width in widths {
        tab.resize(width, 800)
        for selector in ["html", "hgroup > *", ".stats dd", "div:has(> table)", "td", "td dd"] {
          expect tab.count(css(selector)) == 0 or fits(tab, selector, width)
        }
      }

      tab.close()
    }
  })
}
