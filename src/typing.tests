// What a form's fields hold after a reload, Back or a link, and as time passes.
import calls { Edit }
import test_tabs { BrowserTab, css }
import server/scenarios { TestClient, wait }
import ../share/entries { Details }
import ./account { signed_in }
import ./employers
import ./helpers {
  employer_of, fill_in, form_labels, hand_in, handing_in, missed, month, move_to_bakery,
  set_up_bill, set_up_january, move_clock_to,
}
import ./main { play }
import ./filing
import ./prices

with scenarios, test_tabs

const for_zoe: List<Str> = ["Z7", "Zoe Ash", "March 2026", "55"]

fn entries(tab: BrowserTab) -> List<Text> { form_labels.map(label => tab.value(label)) }

test "the mill's entries don't come back in the bakery's form" {
  play(() => {
    (admin, ann) = set_up_january()
    tab = ann.open_tab("/corrections/new")
    fill_in(tab, for_zoe)
    _ = move_to_bakery(admin)
    wait(20s)
    tab.click("Hand in")
    expect tab.has_text(css("main"), "This was filled in for an employer that you don't work for.")
    if each(false, true) {
      tab.reload()
    } else {
      tab.click("Prices")
      tab.back()
    }

    expect tab.texts(css("h1")) == ["New correction for Bakery"]
    expect entries(tab) == ["", "", "", ""]
  })
}

test "a reload doesn't put one member's name beside another's number" {
  play(() => {
    (_, ann) = set_up_january()
    _ = ann.send(handing_in(ann, Details {
      ..missed("7", "2026-03", 100),
      member_name: "Ida Berg",
    }))

    tab = ann.open_tab("/corrections/{employer_of(ann)}/1/amend")
    tab.type("Member number", "K4")
    tab.type("Member's name", "Kay")
    tab.reload()
    expect entries(tab)[..2].join(", ") is "K4, Kay" | "7, Ida Berg"
  })
}

// ## Every way back to a form

type Way = reload | back | link | address | new_tab

// Leaves the screen, and comes to `address`. For Back, that has to be the same screen.
fn come_back(person: TestClient, tab: BrowserTab, way: Way, address: Str) -> BrowserTab {
  match way {
    :reload => tab.reload()
    :back => {
      tab.click("Prices")
      tab.back()
    }
    :link => {
      tab.click("Corrections")
      for link in links_to(address) { tab.click(link) }
    }
    :address => tab.visit(address)
    :new_tab => {
      tab.close()
      return person.open_tab(address)
    }
  }

  wait(2s)
  tab
}

fn links_to(address: Str) -> List<Text> {
  if address.ends_with("/amend") { return [css("a.row-link"), "Amend"] }
  [css("a[href='{address}']")]
}

test "however a clerk who was moved comes back, nothing that they typed is in a field" {
  set_time_limit(5m)
  play(() => {
    (admin, ann) = set_up_january()
    (address, way, mill) =
      (each("/corrections/new", "/corrections/import"), each(Way.all), employer_of(ann))
    tab = ann.open_tab(address)
    is_import = address.ends_with("import")
    if is_import {
      tab.paste("Rows to import", "member,name,month,amount\nZ7,Zoe Ash,2026-03,55")
    } else {
      fill_in(tab, for_zoe)
    }

    // With the old one's name, the new employer's screen looks just the same.
    bakery = move_to_bakery(admin)
    wait(20s)
    if each(false, true) {
      _ = admin.send(Server.employers.rename(mill, Edit.of("Mill", "Old Mill")))
      _ = admin.send(Server.employers.rename(bakery, Edit.of("Bakery", "Mill")))
      wait(20s)
    }

    again = come_back(ann, tab, way, address)
    found = if is_import { again.value("Rows to import") } else { entries(again).join("") }
    expect found == ""
  })
}

test "what an administrator typed for one employer's payment isn't in another's" {
  play(() => {
    (admin, _, mill) = set_up_bill()
    bakery = admin.send(Server.employers.add("Bakery"))
    tab = admin.open_tab("/payments/{bakery}")
    tab.click("Payments")
    tab.click("Mill")
    tab.click("Record a payment")
    tab.type("Amount", "55")
    tab.type("Bank's reference", "Wire 5")
    expect tab.address() == "/payments/{mill}"
    if each(false, true) {
      tab.visit("/payments/{bakery}")
    } else {
      for _ in 0..2 { tab.back() }
    }

    tab.click("Record a payment")
    expect tab.is_visible("Record a payment from Bakery")
    expect tab.value("Amount") == "" and tab.value("Bank's reference") == ""
  })
}

fn whole_form(tab: BrowserTab) -> (List<Text>, Text, Bool) {
  (entries(tab), tab.value("Note (optional)"), tab.is_checked(css("input[type=checkbox]")))
}

test "however a clerk comes back to a form, it has all that they entered or none of it" {
  set_time_limit(5m)
  play(() => {
    (_, ann) = set_up_january()
    _ = ann.send(handing_in(ann, missed("7", "2026-02", 100)))
    address = each("/corrections/new", "/corrections/{employer_of(ann)}/1/amend")
    tab = ann.open_tab(address)
    at_first = whole_form(tab)
    fill_in(tab, for_zoe)
    tab.type("Note (optional)", "Overtime")
    tab.click(css("input[type=checkbox]"))

    // The number is typed first or last, or is one that doesn't fit, or is picked from the list.
    match each(0..4) {
      0 => {}
      1 => tab.type("Member number", "K4")
      2 => tab.type("Member number", "K 4")
      else => {
        tab.type("Member number", "07")
        tab.click("7 · Member 7")
      }
    }

    entered = whole_form(tab)
    found = whole_form(come_back(ann, tab, each(Way.all), address))
    expect found == entered or found == at_first
  })
}

test "a form has all or none of it, even if the correction or the month has changed meanwhile" {
  set_time_limit(5m)
  play(() => {
    (_, ann) = set_up_january()
    was = missed("7", "2026-02", 100)
    id = ann.send(handing_in(ann, was))
    move_clock_to("2027-01-31", at: "23:55")
    clerk = signed_in("ann")
    address = each("/corrections/new", "/corrections/{id.employer_id}/1/amend")
    tab = clerk.open_tab(address)
    fill_in(tab, for_zoe)
    entered = entries(tab)
    if each(false, true) {
      wait(10m)
    } else {
      renaming = Edit.of(was, Details { ..was, member_name: "Ida Berg" })
      _ = clerk.send(Server.filing.amend(id.employer_id, 1, renaming))
    }

    found = entries(come_back(clerk, tab, each(:reload, :back), address))
    expect found == entered or found.all(text => not entered.has(text))
  })
}

test "a reload puts back what was typed for the same employer" {
  play(() => {
    (_, ann) = set_up_january()
    form = ann.open_tab("/corrections/new")
    fill_in(form, for_zoe)
    form.reload()
    expect entries(form) == ["Z7", "Zoe Ash", "2026-03", "55"]

    sheet = ann.open_tab("/corrections/import")
    sheet.paste("Rows to import", "member,name,month,amount\nA1,Ida,2026-03,5")
    sheet.reload()
    expect sheet.is_visible("Hand in 1 correction")
  })
}

// ## Forms that stay open

test "no day or month in an open form changes as the month ends and the next gets its price" {
  set_time_limit(5m)
  play(() => {
    (_, ann) = set_up_january()
    mill = hand_in(ann, "M1", "2026-05", 100).employer_id
    move_clock_to("2027-01-31", at: "23:55")
    (name, address, button, label) = each(
      ("admin", "/payments/{mill}", some("Record a payment"), "Day it arrived"),
      ("admin", "/prices", some("Enter a price"), "Month"),
      ("admin", "/", some("Enter the price for May 2026"), "Month"),
      ("admin", "/corrections/{mill}/1", some("Enter the price for May 2026"), "Month"),
      ("ann", "/corrections/new", none, "Month missed"),
      ("ann", "/corrections/{mill}/1/amend", none, "Month missed"),
    )

    tab = signed_in(name).open_tab(address)
    if button is some(opener) { tab.click(opener) }
    offered = tab.value(label)
    wait(6m)
    expect tab.value(label) == offered
    signed_in("admin").send(Server.prices.add(month("2027-02"), 15))
    wait(5s)
    expect tab.value(label) == offered
  })
}
