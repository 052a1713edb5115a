import test_tabs
import server/scenarios
import ./helpers/accounts { joined }
import ./helpers/scenes { bought_now, charged_to_owner, olive_and_sam, spend_in_every_group }
import ./main { play }
import ./purchases
import ./review

with scenarios

test "the download has each purchase in its groups, in the reader's time" with test_tabs {
  play(() => {
    (olive, sam, id) = olive_and_sam()
    spend_in_every_group(olive, sam, id)
    sam.send(Server.review.offer_to_pay(id, 3, 10))
    _ = sam.send(Server.purchases.record(id, charged_to_owner(bought_now("Fuse", :repairs, 3))))
    file = olive.get("/downloads/{id}?zone_name=Europe/Berlin")
    expect file.body.lines()[1..] == [
      "2027-03-01 10:00,Kibble,Pet food,42.50,42.50,0.00,0.00,0.00,0.00,Sitter",
      "2027-03-01 15:00,Vet bill,Vet visits,375.00,200.00,0.00,150.00,25.00,0.00,Sitter",
      "2027-03-01 15:00,New lock,Anything else,42.25,0.00,30.00,0.00,12.25,10.00,Sitter",
      "2027-03-01 15:00,Fuse,Repairs,3.00,3.00,0.00,0.00,0.00,0.00,Owner",
    ]
    expect file.contains(
      "Cost (USD),Within the limit,Approved,Allowed after silence,Unapproved,Sitter pays,Paid by"
    )

    link = olive.open_tab("/stays/{id}/sheet").attribute("Download", "href") else ""
    expect olive.get(link).contains("Kibble") and joined("Mal").get(link).status() == 404
  })
}
