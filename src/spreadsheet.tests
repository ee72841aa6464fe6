import test_tabs
import server/scenarios { anonymous }
import ../share/clock { times }
import ./main { play }
import ./helpers/actions { change_name, log_time, record_run }
import ./helpers/makerspace { Floor, shop_floor, workshop }

test "the spreadsheet has each charge of the month, for members only" with scenarios, test_tabs {
  play(() => {
    shop = workshop()
    expect shop.ada.open_tab("/runs").attribute("Download as a spreadsheet", "href")
      == "/charges/2027-02"
    expect shop.ada.get("/charges/2027-02").body.lines()[1..] == [
      "2027-02-27,10:00,14:00,Open,Ada,90,1500,3857,5357",
      "2027-02-27,10:00,14:00,Open,Bayo,120,2100,1542,3642",
      "2027-02-27,10:00,14:00,Open,The makerspace,60,1200,1801,3001",
    ]
    expect shop.ada.get("/charges/2027-03").body.lines().size == 1
    expect anonymous().get("/charges/2027-02").status() == 401
  })
}

test "an overnight run is all in the month that it began, and a name with a comma is quoted"
    with scenarios {
  play(() => {
    Floor { sade, ada, lathe, .. } = shop_floor()
    _ = change_name(ada, "Obi, Ada")
    _ = record_run(sade, times("2027-02-28", "23:00", "01:00"), 6_000)
    _ = log_time(ada, lathe, times("2027-02-28", "23:00", "00:30"))

    heading = "Date,From,Until,Status,Who,Minutes,Idling (NGN),Load (NGN),Total (NGN)"
    expect ada.get("/charges/2027-03").body.lines() == [heading]
    expect ada.get("/charges/2027-02").body.lines() == [
      heading,
      `2027-02-28,23:00,01:00,Open,"Obi, Ada",90,1800,2700,4500`,
      "2027-02-28,23:00,01:00,Open,The makerspace,30,600,900,1500",
    ]
  })
}
