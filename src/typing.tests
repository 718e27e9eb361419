// What the page puts back in a form's fields after a reload, Back or a link.
import calls { Edit }
import test_tabs { BrowserTab, css }
import server/scenarios { TestClient, wait }
import ../share/entries { Details }
import ./employers
import ./helpers { employer_of, handing_in, missed, set_up_january }
import ./main { play }
import ./people { Position }

with scenarios, test_tabs

const labels: List<Text> = ["Member number", "Member's name", "Month missed", "Amount left unpaid"]

fn entries(tab: BrowserTab) -> List<Text> { labels.map(label => tab.value(label)) }

fn fill_in(tab: BrowserTab) {
  for i, text in ["Z7", "Zoe Ash", "March 2026", "55"] { tab.type(labels[i], text) }
}

// Ann leaves the mill. This returns the bakery's id.
fn move_to_bakery(admin: TestClient) -> Text {
  bakery = admin.send(Server.employers.add("Bakery"))
  ann = admin.send(Server.people.list()).first_where(it => it.name == "ann") else never
  _ = admin.send(Server.people.set_position(ann.id, Edit.of(ann.position, Position.clerk(bakery))))
  wait(20s)
  bakery
}

test "the mill's entries don't come back in the bakery's form" {
  play(() => {
    (admin, ann) = set_up_january()
    tab = ann.open_tab("/corrections/new")
    fill_in(tab)
    _ = move_to_bakery(admin)
    tab.click("Hand in")
    expect tab.has_text(css("main"), "This was filled in for an employer that you don't work for.")
    if each(false, true) {
      tab.reload()
    } else {
      tab.click("Prices")
      tab.back()
    }

    expect tab.texts(css("h1")) == ["New correction for Bakery"]
    expect entries(tab) == ["", "", "", ""]
  })
}

test "a reload doesn't put one member's name beside another's number" {
  play(() => {
    (_, ann) = set_up_january()
    _ = ann.send(handing_in(ann, Details {
      ..missed("7", "2026-03", 100),
      member_name: "Ida Berg",
    }))

    tab = ann.open_tab("/corrections/{employer_of(ann)}/1/amend")
    tab.type("Member number", "K4")
    tab.type("Member's name", "Kay")
    tab.reload()
    expect entries(tab)[..2].join(", ") is "K4, Kay" | "7, Ida Berg"
  })
}
