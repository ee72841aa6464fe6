// From 360 pixels up, a run's totals and its note can be read without scrolling sideways.
import calls { Edit }
import test_tabs { BrowserTab, css }
import server/scenarios
import ./logbook { column }
import ./main { play }
import ./reports { workshop }
import ./runs { RunDetails }

// Whether each match lies between the window's sides, and all that it holds is inside it.
fn fits(tab: BrowserTab, selector: Str, width: Int) -> Bool {
  tab.bounding_boxes(css(selector)).all(box => 0.0 <= box.x and box.x + box.width <= F64(width))
    and not tab.overflows_horizontally(css(selector))
}

test "a bill's totals and a long link in the note fit a phone and a tablet"
    with scenarios, test_tabs {
  play(() => {
    shop = workshop()
    saved = shop.steward.send(Server.reports.of_run(shop.run)).details
    noted = RunDetails {
      ..saved,
      note: "Receipt: https://example.com/receipts/1a2B3c4D5e6F7g8H9i0JkLmNoPqRsTuVwXyZ0123456789/view",
    }

    _ = shop.steward.send(Server.runs.update(shop.run, Edit.of(saved, noted)))
    tab = shop.ada.open_tab("/runs/{shop.run}")
    for width in [360, 768, 780, 800, 820, 1_280] {
      tab.resize(width, 800)
      expect column(tab, ".charges", 5) == ["₦5,357", "₦3,642", "₦3,001", "₦12,000"]
      expect tab.texts(css("q")) == [noted.note]
      for selector in ["html", "q", ".charges", ".charges strong"] {
        expect fits(tab, selector, width)
      }
    }
  })
}
