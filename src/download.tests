import test_tabs
import server/scenarios { wait }
import ./helpers/accounts { joined }
import ./helpers/scenes {
  bought_now, charged_to_owner, mail_to, olive_and_sam, quiet_start, sample_plan,
  spend_in_every_group,
}
import ./helpers/screens { texts }
import ./main { play }
import ./purchases
import ./review
import ./stays { Plan }

with scenarios

test "the download has each purchase in its groups, in the reader's time" with test_tabs {
  play(() => {
    (olive, sam, id) = olive_and_sam()
    spend_in_every_group(olive, sam, id)
    sam.send(Server.review.offer_to_pay(id, 3, 10))
    _ = sam.send(Server.purchases.record(id, charged_to_owner(bought_now("Fuse", :repairs, 3))))
    file = olive.get("/downloads/{id}?zone_name=Europe/Berlin")
    expect file.body.lines()[1..] == [
      "2027-03-01 10:00,Kibble,Pet food,42.50,42.50,0.00,0.00,0.00,0.00,Sitter",
      "2027-03-01 15:00,Vet bill,Vet visits,375.00,200.00,0.00,150.00,25.00,0.00,Sitter",
      "2027-03-01 15:00,New lock,Anything else,42.25,0.00,30.00,0.00,12.25,10.00,Sitter",
      "2027-03-01 15:00,Fuse,Repairs,3.00,3.00,0.00,0.00,0.00,0.00,Owner",
    ]
    expect file.contains(
      "Cost (USD),Within the limit,Approved,Allowed after silence,Unapproved,Sitter pays,Paid by"
    )

    link = olive.open_tab("/stays/{id}/sheet").attribute("Download", "href") else ""
    expect olive.get(link).contains("Kibble") and joined("Mal").get(link).status() == 404
  })
}

test "mail and the download give euros, a formula is defused, and an unknown zone is UTC"
    with test_tabs {
  play(() => {
    (olive, sam, id) = olive_and_sam(plan: Plan { ..sample_plan(), currency: :eur })
    since = quiet_start()
    _ = sam.send(Server.purchases.record(id, bought_now("=1+1", :pet_food, 75)))
    expect texts(sam.open_tab("/stays/{id}/sheet"), "td .tag")
      == ["€60.00 within the limit", "€15.00 unapproved"]
    sam.send(Server.review.hand_in(id))
    wait(10s)
    sam.send(Server.review.take_back(id))
    [to_olive] = mail_to("olive", since) else panic("she gets one mail")
    expect to_olive.contains("the owner's share at 75.00 EUR")

    [headings, row] = olive.get("/downloads/{id}?zone_name=Mars/Olympus").body.lines()
      else panic("there's one purchase")
    expect headings.contains("Bought (UTC)") and headings.contains("Cost (EUR)")
    expect row
      == `"2027-03-01 09:00","'=1+1","Pet food","75.00","60.00","0.00","0.00","15.00","0.00","Sitter"`
  })
}
