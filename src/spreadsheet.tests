import test_tabs
import server/scenarios { anonymous }
import ./main { play }
import ./helpers/makerspace { workshop }

test "the spreadsheet has each charge of the month, for members only" with scenarios, test_tabs {
  play(() => {
    shop = workshop()
    expect shop.ada.open_tab("/runs").attribute("Download as a spreadsheet", "href")
      == "/charges/2027-02"
    expect shop.ada.get("/charges/2027-02").body.lines()[1..] == [
      "2027-02-27,10:00,14:00,Open,Ada,90,1500,3857,5357",
      "2027-02-27,10:00,14:00,Open,Bayo,120,2100,1542,3642",
      "2027-02-27,10:00,14:00,Open,The makerspace,60,1200,1801,3001",
    ]
    expect shop.ada.get("/charges/2027-03").body.lines().size == 1
    expect anonymous().get("/charges/2027-02").status() == 401
  })
}
